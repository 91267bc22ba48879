#!/usr/bin/env python3
"""Runs the built program, $PROGRAM, on generated cases and undos, and checks every figure and
warning of both of its reports. The answers are worked out here in exact fractions, by README.md and
NOTES.md."""
import json
import os
import subprocess
from collections import namedtuple
from datetime import date, timedelta
from fractions import Fraction
from math import floor
from random import Random

# `lookback` has the first days of the policy's periods that this one looks back on.
Period = namedtuple("Period", "start end days terms lookback")

# By whether a period was in breach as filed, and whether it is now.
OUTCOMES = {
    (False, False): "compliant", (False, True): "new_breach",
    (True, False): "cleared_breach", (True, True): "breach",
}


def draw_terms(rng):
    def rate(low_percent, high_percent):
        return Fraction(rng.randint(low_percent * 10**6, high_percent * 10**6), 10**8)

    categories = rng.sample(["a", "A", "\u00e9", "e\u0301", "", "x y"], rng.randint(1, 3))
    return {
        "ratios": {category: rate(9, 11) for category in categories},
        "carry_limit": rng.choice([0, 1, rate(0, 20), rate(0, 20)]),
        "carry_periods": rng.randint(0, 6),
        "penalty_scale": sorted(rate(0, 100) for _ in range(rng.randint(1, 4))),
        "lookback_periods": rng.randint(0, 7),
        "required_interest": rate(0, 10),
        "excess_interest": rate(0, 10),
        "days_in_year": rng.randint(360, 366),
    }


def draw_policy(rng):
    """Returns the regimes, and all of their periods."""
    regimes, calendar = [], []
    start = rng.choice([date(1, 1, 1), date(1969, 12, 1), date(2028, 2, 1), date(9990, 1, 1)])
    for _ in range(rng.randint(1, 4)):
        terms, periods = draw_terms(rng), []
        for days in rng.choices([1, 2, 7, 14, 31], k=rng.randint(0, 6)):
            periods.append({"start": str(start), "end": str(start + timedelta(days - 1))})
            lookback = [earlier.start for earlier in reversed(calendar)][:terms["lookback_periods"]]
            calendar.append(Period(**periods[-1], days=days, terms=terms, lookback=lookback))
            start += timedelta(days)
        regimes.append({"terms": terms, "periods": periods})
    return regimes, calendar


def draw_bank(rng, name, periods, calendar):
    # Holdings and requirements are near this many cents. A month of the most nearly fills 64 bits.
    scale = 10 ** rng.choice([1, 2, 4, 8, 12, 15, 17])

    def amount(low_tenths, high_tenths):
        return Fraction(rng.randint(scale * low_tenths // 10, scale * high_tenths // 10), 100)

    def report(period):
        count = len(period.terms["ratios"])
        categories = rng.sample(list(period.terms["ratios"]), count)
        deposits = {category: amount(90 // count, 110 // count) for category in categories}
        return {"period": period.start, "deposits": deposits}

    filings = [
        {**report(period), "holdings": [amount(8, 13) for _ in range(period.days)],
         "paid": {"interest": amount(0, 1), "penalty": amount(0, 1)}}
        for period in periods
    ]
    amended = rng.choices(periods, k=rng.randint(0, 12)) if periods else []
    amendments = [{"id": f"{name}-{at}", **report(period)} for at, period in enumerate(amended)]
    bank = {"name": name, "filings": filings, "amendments": amendments}
    if rng.random() < 0.7:
        bank["recorded_breaches"] = [
            period.start for period in rng.choices(calendar, k=rng.randint(0, 2 * len(calendar)))
        ]
    return bank


def nearest_cent(amount):
    return Fraction(floor(amount * 100 + Fraction(1, 2)), 100)


def assess(periods, bank, amendments):
    filings, recorded = bank["filings"], bank.get("recorded_breaches", [])
    reports = {report["period"]: report["deposits"] for report in filings + amendments}
    findings, unspent, breaches = [], [], set(recorded) - set(reports)
    for now, ((start, _, days, terms, lookback), filing) in enumerate(zip(periods, filings)):
        average = nearest_cent(sum(reports[start][c] * r for c, r in terms["ratios"].items()))
        required, held = average * days, sum(filing["holdings"])
        shortfall, surplus = max(required - held, 0), max(held - required, 0)

        sources = []
        for last_use, at in sorted((i + periods[i].terms["carry_periods"], i) for i in range(now)):
            amount = min(shortfall, unspent[at])
            if now <= last_use and amount > 0:
                unspent[at] -= amount
                shortfall -= amount
                sources.append({"period": periods[at].start, "amount": amount})
        unspent.append(min(surplus, Fraction(floor(required * terms["carry_limit"] * 100), 100)))

        earned = (held - surplus) * terms["required_interest"] + surplus * terms["excess_interest"]
        finding = {
            "average_required": average, "average_held": nearest_cent(held / days),
            "required": required, "held": held, "carried_in": sources, "carried_out": unspent[now],
            "interest": nearest_cent(earned / terms["days_in_year"]),
        }
        if shortfall > 0:
            offense = 1 + len(breaches.intersection(lookback))
            breaches.add(start)
            rate = terms["penalty_scale"][:offense][-1]
            finding["breach"] = {
                "shortfall": shortfall, "offense": offense, "rate": rate,
                "penalty": nearest_cent(shortfall * rate / terms["days_in_year"]),
            }
        findings.append(finding)
    return findings


def breach_figure(finding, name):
    return finding["breach"][name] if "breach" in finding else 0


def expected_json(bank, periods, undone):
    filings = bank["filings"]
    kept = [amendment for amendment in bank["amendments"] if amendment["id"] not in undone]
    histories = assess(periods, bank, []), assess(periods, bank, kept)
    rows = [
        {"start": period.start, "end": period.end, "original": original, "revised": revised,
         "outcome": OUTCOMES["breach" in original, "breach" in revised], "paid": filing["paid"],
         "penalty_correction": breach_figure(revised, "penalty") - filing["paid"]["penalty"],
         "interest_correction": revised["interest"] - filing["paid"]["interest"]}
        for period, filing, original, revised in zip(periods, filings, *histories)
    ]
    totals = {key: sum(row[key] for row in rows)
              for key in ("interest_correction", "penalty_correction")}
    totals["net_to_bank"] = totals["interest_correction"] - totals["penalty_correction"]
    return {"name": bank["name"], "periods": rows, "totals": totals}


def history_warnings(bank, calendar, periods, amendments):
    """Takes the periods and the amendments that count."""
    recorded = bank.get("recorded_breaches", [])
    breaches = [p for p, found in zip(periods, assess(periods, bank, amendments)) if "breach" in found]

    def might_be_covered(breach):
        return any(
            breach in calendar[at + 1:][:earlier.terms["carry_periods"]]
            for at, earlier in enumerate(calendar)
            if earlier.start < bank["filings"][0]["period"]
            and earlier.start not in recorded and earlier.terms["carry_limit"] != 0)

    warnings = [f"breach {breach.start} might be covered by a surplus from before the first filing"
                for breach in breaches if might_be_covered(breach)]
    compliant = {period.start for period in periods if period not in breaches}
    warnings += [f"recorded breach {start} doesn't count, since its period is compliant"
                 for start in sorted(compliant.intersection(recorded))]
    return [f"{bank['name']}: {warning}" for warning in warnings]


def figure(amount):
    whole, cents = divmod(abs(int(amount * 100)), 100)
    return f"{'-' if amount < 0 else ''}{whole:,}.{cents:02}"


def who_owes(net):
    if net == 0:
        return "Nothing is owed on balance."
    return f"The bank {'is owed' if net > 0 else 'owes'} {figure(abs(net))}."


def finding_line(label, finding, outcome):
    amounts = [
        finding["average_required"], finding["average_held"],
        sum(source["amount"] for source in finding["carried_in"]),
        finding["carried_out"], breach_figure(finding, "shortfall"),
    ]
    offense = f", offense {finding['breach']['offense']}" if "breach" in finding else ""
    return " ".join([label, *map(figure, amounts), outcome.replace("_", " ") + offense])


def expected_lines(report):
    """Yields one bank's part of the text report, without its blank lines or padding."""
    yield report["name"]
    yield "Period Avg required Avg held Carried in* Carried out* Shortfall* Finding"
    for row in report["periods"]:
        yield finding_line(row["start"], row["revised"], row["outcome"])
        if row["original"] != row["revised"]:
            outcome = "breach" if "breach" in row["original"] else "compliant"
            yield finding_line("as filed", row["original"], outcome)

    yield "Period Penalty due Paid Correction Interest due Paid Correction"
    for row in report["periods"]:
        due, paid = row["revised"], row["paid"]
        amounts = [breach_figure(due, "penalty"), paid["penalty"], row["penalty_correction"],
                   due["interest"], paid["interest"], row["interest_correction"]]
        yield " ".join([row["start"], *map(figure, amounts)])

    totals = report["totals"]
    yield (f"Penalties change by {figure(totals['penalty_correction'])} "
           f"and interest by {figure(totals['interest_correction'])}. "
           f"{who_owes(totals['net_to_bank'])}")


def encode(case):
    # Python can't write an exact decimal in JSON, so each is a marked string that loses its quotes.
    def marked(number):
        whole, places = divmod(abs(int(number * 10**8)), 10**8)
        return f"<{'-' if number < 0 else ''}{whole}.{f'{places:08}'.rstrip('0') or 0}>"

    return json.dumps(case, default=marked).replace('"<', "").replace('>"', "")


def run(case, warnings, *arguments):
    """Returns the output of a run that has to succeed, with just these warnings."""
    command = [os.environ["PROGRAM"], *arguments]
    result = subprocess.run(command, input=encode(case), capture_output=True, text=True)
    expected = "".join(f"reserves: warning: {warning}\n" for warning in warnings)
    assert (result.returncode, result.stderr) == (0, expected), (arguments, result.stderr, expected)
    return result.stdout


def check(seed):
    """Returns the outcomes that the case had, and the first word of each warning."""
    rng = Random(seed)
    policy, calendar = draw_policy(rng)
    case, reports, warnings, undos = {"policy": policy, "banks": []}, [], [], []
    for name in rng.sample(["Harbour", "Reef", "Lagoon"], rng.randint(1, 3)):
        periods = calendar[rng.randint(0, 3):]
        bank = draw_bank(rng, name, periods, calendar)
        undone = [amendment["id"] for amendment in bank["amendments"] if rng.random() < 0.3]
        case["banks"].append(bank)
        reports.append(expected_json(bank, periods, undone))
        kept = [amendment for amendment in bank["amendments"] if amendment["id"] not in undone]
        warnings += history_warnings(bank, calendar, periods, kept)
        undos += [f"--undo={amendment_id}" for amendment_id in undone]
    rng.shuffle(undos)

    printed = json.loads(run(case, warnings, "--json", *undos), parse_float=Fraction)
    assert printed == {"banks": reports}, f"seed {seed}: the JSON differs"

    text = run(case, warnings, *undos)
    *lines, _footnote = [" ".join(line.split()) for line in text.splitlines() if line]
    expected = [line for report in reports for line in expected_lines(report)]
    assert lines == expected, f"seed {seed}: the text differs"
    outcomes = [row["outcome"] for report in reports for row in report["periods"]]
    return outcomes, [warning.split()[1] for warning in warnings]


if __name__ == "__main__":
    outcomes, warned = zip(*map(check, range(300)))
    assert set().union(*outcomes) == set(OUTCOMES.values())
    assert set().union(*warned) == {"breach", "recorded"}
