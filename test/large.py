#!/usr/bin/env python3
"""Runs the built program, $PROGRAM, on cases far larger than an island's, whose answers are known."""
import json
import os
import subprocess
import time
from datetime import date, timedelta
from decimal import Decimal


def make_case(banks, periods, days, reach):
    """Each bank holds 110,000 a day, then 90,000, against 100,000 as filed. Its amendments raise
    the requirement to 110,000 in the first half, and so take away the surplus that covered the
    second."""
    starts = [date(1950, 1, 2) + timedelta(days * at) for at in range(periods)]
    terms = {
        "ratios": {"demand": 0.1}, "carry_limit": 0.1, "carry_periods": reach,
        "penalty_scale": [0.36, 0.72], "lookback_periods": reach,
        "required_interest": 0, "excess_interest": 0, "days_in_year": 360,
    }
    calendar = [{"start": str(s), "end": str(s + timedelta(days - 1))} for s in starts]
    filings = [
        {"period": str(start), "deposits": {"demand": 1_000_000}, "paid": {"interest": 0},
         "holdings": [110_000 if at < periods // 2 else 90_000] * days}
        for at, start in enumerate(starts)
    ]
    records = [
        {"name": f"Bank {bank}", "filings": filings, "amendments": [
            {"id": f"{bank}-{start}", "period": str(start), "deposits": {"demand": 1_100_000}}
            for start in starts[:periods // 2]
        ]}
        for bank in range(banks)
    ]
    return {"policy": [{"terms": terms, "periods": calendar}], "banks": records}


def run(*arguments, warnings=0):
    began = time.monotonic()
    command = [os.environ["PROGRAM"], "case.json", *arguments]
    result = subprocess.run(command, check=True, capture_output=True, text=True)
    print(f"  {' '.join(arguments) or 'text'}: {time.monotonic() - began:.1f} s")
    assert len(result.stderr.splitlines()) == warnings
    return result.stdout


def check(banks, periods, days):
    print(f"{banks} banks, {periods} periods of {days} days")
    with open("case.json", "w") as file:
        json.dump(make_case(banks, periods, days, reach=periods), file)

    # A first offense costs 10 a day, and each repeat 20.
    owed = 10 * days * (periods - 1)
    assert run().count(f"The bank owes {owed:,}.00.") == banks

    # One surplus comes back, and covers one period.
    report = json.loads(run("--json", "--undo", "0-1950-01-02"), parse_float=Decimal)
    nets = [bank["totals"]["net_to_bank"] for bank in report["banks"]]
    assert nets == [20 * days - owed] + [-owed] * (banks - 1)
    assert not any("breach" in period["original"] for period in report["banks"][0]["periods"])


def check_statement(periods, days):
    print(f"a statement of {periods} periods of {days} days")
    case = make_case(1, periods, days, reach=periods)
    [regime], [bank] = case["policy"], case["banks"]
    regime["terms"]["late_interest"] = 0.36
    received = date(2060, 1, 1)
    for amendment in bank["amendments"]:
        amendment["received"] = str(received)

    # Each penalty earns 0.1% a day, which is a cent for each 10.00 of it.
    ends = [date.fromisoformat(period["end"]) for period in regime["periods"][periods // 2:]]
    penalties = [10 * days] + [20 * days] * (len(ends) - 1)
    late_cents = sum(penalty // 10 * (received - end).days for penalty, end in zip(penalties, ends))

    # Nothing is owed at any year's settlement, until the amendments come.
    bank["settlements"] = [{"date": f"{year}-01-01", "net_to_bank": 0} for year in range(1950, 2061)]
    bank["settlements"][-1]["net_to_bank"] = -(100 * sum(penalties) + late_cents) / 100
    with open("case.json", "w") as file:
        json.dump(case, file)

    [statement] = json.loads(run("--json", "--statement", "2070-01-01"), parse_float=Decimal)["banks"]
    assert len(statement["lines"]) == 2 + len(bank["amendments"]) + len(bank["settlements"])
    assert statement["lines"][-1]["late_interest"] * 100 == -late_cents
    assert not any(statement["balance"].values())


def check_recorded_breaches(periods):
    print(f"{periods} periods of 1 day, all on record, of which the second half are filed")
    case = make_case(1, periods, 1, reach=periods // 2)
    [bank] = case["banks"]
    bank["recorded_breaches"] = [filing["period"] for filing in reversed(bank["filings"])] * 2
    bank["filings"], bank["amendments"] = bank["filings"][periods // 2:], []
    with open("case.json", "w") as file:
        json.dump(case, file)

    # Each lookback is full of breaches, and loses a recorded one for each filed one that it gains.
    assert run().count(f"breach, offense {periods // 2 + 1}\n") == periods // 2


def check_warnings(periods):
    print(f"{periods} periods of 1 day, all but the first and last of which are filed and on record")
    case = make_case(1, periods, 1, reach=periods)
    [bank] = case["banks"]
    bank["filings"], bank["amendments"] = bank["filings"][1:-1], []
    bank["recorded_breaches"] = [filing["period"] for filing in bank["filings"]]
    for filing in bank["filings"]:
        filing["deposits"] = {"demand": 1_100_000}
    with open("case.json", "w") as file:
        json.dump(case, file)

    # Each period after the first is compliant, or in breach within the first's reach, or unfiled.
    run("--statement", "2070-01-01", warnings=periods - 1)


check(banks=30, periods=2600, days=14)
check(banks=1, periods=36500, days=1)
check_statement(periods=2600, days=14)
check_recorded_breaches(periods=36500)
check_warnings(periods=36500)
