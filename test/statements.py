#!/usr/bin/env python3
"""Runs the built program, $PROGRAM, on generated cases with dates, settlements and undos, and checks
every figure and warning of its statements. The answers are worked out here in exact fractions, from
README.md's words and the findings of reports.py."""
import json
import os
import subprocess
from collections import Counter, namedtuple
from datetime import date, timedelta
from fractions import Fraction
from random import Random

from reports import (assess, breach_figure, draw_bank, draw_policy, encode, expected_json, figure,
                     history_warnings, nearest_cent, run, who_owes)

# What a settlement paid to the bank: a (penalty, interest) for each period, and late interest.
Settled = namedtuple("Settled", "date corrections late_interest")
COLUMNS = ["penalty", "interest", "late_interest", "net_to_bank"]

seen = Counter()


def days(since, to):
    return (date.fromisoformat(to) - date.fromisoformat(since)).days


def later(day, count):
    return str(date.fromisoformat(day) + timedelta(count))


def figures(corrections, late_interest=0):
    penalty, interest = sum(c[0] for c in corrections), sum(c[1] for c in corrections)
    return dict(zip(COLUMNS, [penalty, interest, late_interest, penalty + interest + late_interest]))


def less(corrections, others):
    """`others` may be for fewer periods."""
    padded = others + [(0, 0)] * len(corrections)
    return [(one[0] - other[0], one[1] - other[1]) for one, other in zip(corrections, padded)]


def standing(bank, periods, amendments, day):
    """Returns each counted period's correction against its filing, and the periods in breach."""
    counted = [period for period in periods if period.end < day]
    findings = assess(counted, bank, [a for a in amendments if a["received"] <= day])
    corrections = [
        (filing["paid"]["penalty"] - breach_figure(finding, "penalty"),
         finding["interest"] - filing["paid"]["interest"])
        for filing, finding in zip(bank["filings"], findings)
    ]
    return corrections, {p.start for p, finding in zip(counted, findings) if "breach" in finding}


def late_interest(periods, corrections, settlements, day):
    total = 0
    for at, (period, correction) in enumerate(zip(periods, corrections)):
        owed = sum(correction) * days(period.end, day) - sum(
            sum(settled.corrections[at]) * days(settled.date, day)
            for settled in settlements if at < len(settled.corrections))
        exact = owed * period.terms.get("late_interest", 0) / Fraction(period.terms["days_in_year"])
        seen["negative half"] += exact < 0 and (exact * 100).denominator == 2
        total += nearest_cent(abs(exact)) * (1 if exact > 0 else -1)
    return total


def settle(bank, periods, earlier, day):
    corrections, _ = standing(bank, periods, bank["amendments"], day)
    late = late_interest(periods, corrections, earlier, day)
    for settled in earlier:
        corrections, late = less(corrections, settled.corrections), late - settled.late_interest
    return Settled(day, corrections, late)


def expected_statement(bank, periods, settlements, undone, day):
    amendments = [a for a in bank["amendments"] if a["received"] <= day and a["id"] not in undone]
    settlements = [settled for settled in settlements if settled.date <= day]
    steps = [standing(bank, periods, amendments[:count], day) for count in range(len(amendments) + 1)]
    dated = [
        {"kind": "amendment", "date": amendment["received"], "id": amendment["id"],
         **figures(less(after, before)),
         "new_breaches": sorted(now - was), "cleared_breaches": sorted(was - now)}
        for amendment, (before, was), (after, now) in zip(amendments, steps, steps[1:])
    ] + [
        {"kind": "settlement", "date": settled.date,
         **{key: -paid for key, paid in figures(settled.corrections, settled.late_interest).items()}}
        for settled in settlements
    ]
    late = late_interest(periods, steps[-1][0], settlements, day)
    lines = [
        {"kind": "as_filed", **figures(steps[0][0])},
        *sorted(dated, key=lambda line: (line["date"], line["kind"])),
        {"kind": "late_interest", "date": day, **figures([], late)},
    ]
    balance = {column: sum(line[column] for line in lines) for column in COLUMNS}
    return {"name": bank["name"], "lines": lines, "balance": balance}


def expected_lines(statement, day):
    """Yields a statement's text, without its blank lines or padding."""
    yield f"{statement['name']}, statement on {day}"
    yield "Date Entry Penalty Interest Late interest Net Breaches"
    for line in statement["lines"] + [{"kind": "balance", "date": day, **statement["balance"]}]:
        breaches = [f"{word} {start}" for word in ("new", "cleared")
                    for start in line.get(f"{word}_breaches", [])]
        seen["several breaches"] += len(breaches) > 1
        cells = [line.get("date"), line["kind"].replace("_", " "), line.get("id"),
                 *(figure(line[column]) for column in COLUMNS), ", ".join(breaches)]
        yield " ".join(cell for cell in cells if cell)
    yield who_owes(statement["balance"]["net_to_bank"])


def statement_warnings(bank, calendar, periods, amendments, day):
    filed = [filing["period"] for filing in bank["filings"]]
    later_periods = [period for period in calendar if all(period.start > start for start in filed)]
    missing = [period for period in later_periods if period.end < day]
    seen["several missing"] += len(missing) > 1
    seen["nothing filed"] += bool(missing and not filed)
    seen["unfiled on its last day"] += any(period.end == day for period in later_periods[:1])
    unfiled = [f"{bank['name']}: period {p.start} has ended and isn't filed" for p in missing[:1]]
    counted = [period for period in periods if period.end < day]
    received = [amendment for amendment in amendments if amendment["received"] <= day]
    others = history_warnings(bank, calendar, counted, received)
    seen["warned by date"] += others != history_warnings(bank, calendar, counted, amendments)
    return unfiled + others


def fits(lines):
    return all(-2**63 <= line[column] * 100 < 2**63 for line in lines for column in COLUMNS)


def expect_refusal(case, arguments, message):
    command = [os.environ["PROGRAM"], *arguments]
    result = subprocess.run(command, input=encode(case), capture_output=True, text=True)
    assert (result.returncode, result.stdout, result.stderr) == (1, "", f"reserves: {message}\n")


def draw_case(rng):
    """Returns a case with one bank, the policy's periods and the bank's, what its settlements paid,
    and dates to try."""
    policy, calendar = draw_policy(rng)
    for regime in policy:
        # A quarter of a percent a day often gives half a cent.
        rates = [Fraction(rng.randint(0, 10**7), 10**8), Fraction(regime["terms"]["days_in_year"], 400)]
        if rng.random() < 0.8:
            regime["terms"]["late_interest"] = rng.choice(rates + [1])
    periods = calendar[rng.randint(0, 3):rng.choice([None, None, None, None, -1, -2])]
    bank = draw_bank(rng, "Harbour", periods, calendar)

    # Dates are drawn from a few near the periods' ends, so that they often coincide.
    ends = {period.start: period.end for period in periods}
    last = later(max(ends.values(), default="2026-01-01"), rng.choice([1, 50, 2500]))
    if rng.random() < 0.25:
        last = "9999-12-01"  # It takes centuries for late interest to outgrow 64 bits.
    near = [later(period.end, rng.randint(0, 1)) for period in periods + calendar[-2:]]
    dates = sorted({*rng.sample(near, min(len(near), 5)), last})
    for amendment in bank["amendments"]:
        amendment["received"] = rng.choice([d for d in dates if d > ends[amendment["period"]]])
    bank["amendments"].sort(key=lambda amendment: amendment["received"])

    settlements, bank["settlements"] = [], []
    case = {"policy": policy, "banks": [bank]}
    for day in [day for day in dates if rng.random() < 0.5]:
        settled = settle(bank, periods, settlements, day)
        paid = figures(settled.corrections, settled.late_interest)
        bank["settlements"].append({"date": day, "net_to_bank": Fraction(0)})
        if not fits([paid]):
            seen["settlement too large"] += 1
            expect_refusal(case, [], f"Harbour: the figures on {day} are too large to count in cents")
            bank["settlements"].pop()
            continue

        net = paid["net_to_bank"]
        for wrong in {net + Fraction(rng.choice([-1, 1]), 100), -net} - {net}:
            bank["settlements"][-1]["net_to_bank"] = wrong
            given, right = (figure(amount).replace(",", "") for amount in (wrong, net))
            expect_refusal(case, [], f"Harbour: the settlement on {day} paid {given}, "
                                     f"but the balance on that date is {right}")
        bank["settlements"][-1]["net_to_bank"] = net
        settlements.append(settled)
    return case, calendar, periods, settlements, dates + [later(last, 30)]


def check(seed):
    rng = Random(seed)
    case, calendar, periods, settlements, dates = draw_case(rng)
    [bank] = case["banks"]
    share = rng.choice([0, 0.3])
    undone = [amendment["id"] for amendment in bank["amendments"] if rng.random() < share]
    undos = [f"--undo={amendment_id}" for amendment_id in undone]
    kept = [amendment for amendment in bank["amendments"] if amendment["id"] not in undone]

    for day in rng.sample(dates, min(len(dates), 3)):
        arguments = ["--statement", day, *undos]
        statement = expected_statement(bank, periods, settlements, undone, day)
        if not fits(statement["lines"] + [statement["balance"]]):
            seen["statement too large"] += 1
            message = f"Harbour: the figures on {day} are too large to count in cents"
            expect_refusal(case, arguments, message)
            continue

        warnings = statement_warnings(bank, calendar, periods, kept, day)
        printed = json.loads(run(case, warnings, "--json", *arguments), parse_float=Fraction)
        assert printed == {"date": day, "banks": [statement]}, f"seed {seed}: the JSON differs"
        text = run(case, warnings, *arguments)
        lines = [" ".join(line.split()) for line in text.splitlines() if line]
        assert lines == list(expected_lines(statement, day)), f"seed {seed}: the text differs"
        if not undone and any(settled.date == day for settled in settlements):
            seen["settled that day"] += 1
            assert not any(printed["banks"][0]["balance"].values()), f"seed {seed}: not settled"

    # The ordinary report is that of a case whose `paid` was retyped after each settlement.
    filings = [{**filing, "paid": dict(filing["paid"])} for filing in bank["filings"]]
    for settled in settlements:
        for filing, (penalty, interest) in zip(filings, settled.corrections):
            filing["paid"]["penalty"] -= penalty
            filing["paid"]["interest"] += interest
    report = expected_json({**bank, "filings": filings}, periods, undone)
    warnings = history_warnings(bank, calendar, periods, kept)
    printed = json.loads(run(case, warnings, "--json", *undos), parse_float=Fraction)
    assert printed == {"banks": [report]}, f"seed {seed}: the report differs"


for seed in range(450):
    check(seed)
print(seen)
assert len(+seen) == 9, "some kind of case wasn't drawn"
