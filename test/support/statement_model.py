"""A slow model of settlements, statements and their warnings, in exact fractions, from README.md's
words and the report model's findings."""
from collections import namedtuple
from datetime import date
from fractions import Fraction

from . import report_model

# What a settlement paid to the bank: a (penalty, interest) for each period, and late interest.
Receipt = namedtuple("Receipt", "date corrections late_interest")
COLUMNS = ["penalty", "interest", "late_interest", "net_to_bank"]


def days(since, to):
    return (date.fromisoformat(to) - date.fromisoformat(since)).days


def figures(corrections, late_interest=0):
    penalty, interest = sum(c[0] for c in corrections), sum(c[1] for c in corrections)
    return dict(zip(COLUMNS, [penalty, interest, late_interest, penalty + interest + late_interest]))


def less(corrections, others):
    """`others` may be for fewer periods."""
    padded = others + [(0, 0)] * len(corrections)
    return [(one[0] - other[0], one[1] - other[1]) for one, other in zip(corrections, padded)]


def standing(bank, periods, amendments, day):
    """Returns each counted period's correction against its filing, and the periods in breach."""
    counted = [period for period in periods if period.end < day]
    findings = report_model.assess(counted, bank, [a for a in amendments if a["received"] <= day])
    corrections = [
        (filing["paid"]["penalty"] - report_model.breach_figure(finding, "penalty"),
         finding["interest"] - filing["paid"]["interest"])
        for filing, finding in zip(bank["filings"], findings)
    ]
    return corrections, {p.start for p, finding in zip(counted, findings) if "breach" in finding}


def exact_late_interest(periods, corrections, receipts, day):
    """Yields each counted period's late interest, before it's rounded."""
    for at, (period, correction) in enumerate(zip(periods, corrections)):
        owed = sum(correction) * days(period.end, day) - sum(
            sum(receipt.corrections[at]) * days(receipt.date, day)
            for receipt in receipts if receipt.date <= day and at < len(receipt.corrections))
        yield owed * period.terms.get("late_interest", 0) / Fraction(period.terms["days_in_year"])


def late_interest(periods, corrections, receipts, day):
    return sum(report_model.nearest_cent(abs(exact)) * (1 if exact > 0 else -1)
               for exact in exact_late_interest(periods, corrections, receipts, day))


def settle(bank, periods, earlier, day):
    corrections, _ = standing(bank, periods, bank["amendments"], day)
    late = late_interest(periods, corrections, earlier, day)
    for receipt in earlier:
        corrections, late = less(corrections, receipt.corrections), late - receipt.late_interest
    return Receipt(day, corrections, late)


def total(receipt):
    return figures(receipt.corrections, receipt.late_interest)


def retyped(bank, receipts):
    """Returns the bank with its `paid` updated by hand after each settlement."""
    filings = [{**filing, "paid": dict(filing["paid"])} for filing in bank["filings"]]
    for receipt in receipts:
        for filing, (penalty, interest) in zip(filings, receipt.corrections):
            filing["paid"]["penalty"] -= penalty
            filing["paid"]["interest"] += interest
    return {**bank, "filings": filings}


def expected_statement(bank, periods, receipts, kept, day):
    """Returns one bank's statement in JSON, given the amendments that haven't been undone."""
    amendments = [amendment for amendment in kept if amendment["received"] <= day]
    receipts = [receipt for receipt in receipts if receipt.date <= day]
    steps = [standing(bank, periods, amendments[:count], day) for count in range(len(amendments) + 1)]
    dated = [
        {"kind": "amendment", "date": amendment["received"], "id": amendment["id"],
         **figures(less(after, before)),
         "new_breaches": sorted(now - was), "cleared_breaches": sorted(was - now)}
        for amendment, (before, was), (after, now) in zip(amendments, steps, steps[1:])
    ] + [
        {"kind": "settlement", "date": receipt.date,
         **{key: -paid for key, paid in total(receipt).items()}}
        for receipt in receipts
    ]
    late = late_interest(periods, steps[-1][0], receipts, day)
    lines = [
        {"kind": "as_filed", **figures(steps[0][0])},
        *sorted(dated, key=lambda line: (line["date"], line["kind"])),
        {"kind": "late_interest", "date": day, **figures([], late)},
    ]
    balance = {column: sum(line[column] for line in lines) for column in COLUMNS}
    return {"name": bank["name"], "lines": lines, "balance": balance}


def expected_lines(statement, day):
    """Yields a statement's text, without its blank lines or padding."""
    yield f"{statement['name']}, statement on {day}"
    yield "Date Entry Penalty Interest Late interest Net Breaches"
    for line in statement["lines"] + [{"kind": "balance", "date": day, **statement["balance"]}]:
        breaches = [f"{word} {start}" for word in ("new", "cleared")
                    for start in line.get(f"{word}_breaches", [])]
        cells = [line.get("date"), line["kind"].replace("_", " "), line.get("id"),
                 *(report_model.figure(line[column]) for column in COLUMNS), ", ".join(breaches)]
        yield " ".join(cell for cell in cells if cell)
    yield report_model.who_owes(statement["balance"]["net_to_bank"])


def unfiled_periods(bank, calendar):
    """Returns the policy's periods after the bank's last filing."""
    filed = [filing["period"] for filing in bank["filings"]]
    return [period for period in calendar if all(period.start > start for start in filed)]


def statement_warnings(bank, calendar, periods, amendments, day):
    missing = [period for period in unfiled_periods(bank, calendar) if period.end < day]
    unfiled = [f"{bank['name']}: period {p.start} has ended and isn't filed" for p in missing[:1]]
    counted = [period for period in periods if period.end < day]
    received = [amendment for amendment in amendments if amendment["received"] <= day]
    return unfiled + report_model.history_warnings(bank, calendar, counted, received)


def fits(lines):
    return all(-2**63 <= line[column] * 100 < 2**63 for line in lines for column in COLUMNS)
