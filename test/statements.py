#!/usr/bin/env python3
"""Runs the built program on generated cases with dates, settlements and undos, and compares every
figure, warning and refusal with the model's."""
from fractions import Fraction
from random import Random

from support import generator, program, report_model, statement_model

# The seeds have to give each of these, or a rule would go untried.
KINDS = {
    "a settlement that's too large",
    "a statement that's too large",
    "a statement on a settlement's day",
    "negative late interest that ends in half a cent",
    "a line with several breaches",
    "several missing filings",
    "no filings at all",
    "an unfiled period on its last day",
    "a warning that depends on an amendment's date",
}
seen = set()


def case_with(drawn, receipts, *others):
    """Returns the case with the settlements that gave these receipts, and then the others."""
    paid = [(receipt.date, statement_model.total(receipt)["net_to_bank"]) for receipt in receipts]
    settlements = [{"date": day, "net_to_bank": net} for day, net in [*paid, *others]]
    return {"policy": drawn.policy, "banks": [{**drawn.bank, "settlements": settlements}]}


def too_large(day):
    return f"Harbour: the figures on {day} are too large to count in cents"


def check_wrong_amounts(rng, drawn, earlier, day, net):
    for wrong in {net + Fraction(rng.choice([-1, 1]), 100), -net} - {net}:
        given, right = (report_model.figure(amount).replace(",", "") for amount in (wrong, net))
        message = f"the settlement on {day} paid {given}, but the balance on that date is {right}"
        program.expect_refusal(case_with(drawn, earlier, (day, wrong)), [], f"Harbour: {message}")


def check_settlements(rng, drawn):
    """Checks what's refused on each settlement day, and returns the receipts for what isn't."""
    receipts = []
    for day in drawn.settlement_days:
        receipt = statement_model.settle(drawn.bank, drawn.periods, receipts, day)
        total = statement_model.total(receipt)
        if statement_model.fits([total]):
            check_wrong_amounts(rng, drawn, receipts, day, total["net_to_bank"])
            receipts.append(receipt)
        else:
            seen.add("a settlement that's too large")
            program.expect_refusal(case_with(drawn, receipts, (day, Fraction(0))), [], too_large(day))
    return receipts


def check_statement(drawn, receipts, undos, kept, day):
    case, arguments = case_with(drawn, receipts), ["--statement", day, *undos]
    statement = statement_model.expected_statement(drawn.bank, drawn.periods, receipts, kept, day)
    if not statement_model.fits(statement["lines"] + [statement["balance"]]):
        seen.add("a statement that's too large")
        program.expect_refusal(case, arguments, too_large(day))
        return

    warnings = statement_model.statement_warnings(
        drawn.bank, drawn.calendar, drawn.periods, kept, day)
    printed = program.json_output(case, arguments, warnings)
    assert printed == {"date": day, "banks": [statement]}, "the JSON differs"
    lines = program.text_output(case, arguments, warnings)
    assert lines == list(statement_model.expected_lines(statement, day)), "the text differs"
    if not undos and any(receipt.date == day for receipt in receipts):
        seen.add("a statement on a settlement's day")
        assert not any(printed["banks"][0]["balance"].values()), "something is left open"
    seen.update(kinds_of(statement, drawn, receipts, kept, day))


def kinds_of(statement, drawn, receipts, kept, day):
    """Returns the KINDS that a statement shows, of those that take no check of their own."""
    bank, calendar, periods = drawn.bank, drawn.calendar, drawn.periods
    corrections, _ = statement_model.standing(bank, periods, kept, day)
    late = statement_model.exact_late_interest(periods, corrections, receipts, day)
    unfiled = statement_model.unfiled_periods(bank, calendar)
    missing = [period for period in unfiled if period.end < day]
    counted = [period for period in periods if period.end < day]
    received = [amendment for amendment in kept if amendment["received"] <= day]
    shows = {
        "negative late interest that ends in half a cent":
            any(exact < 0 and (exact * 100).denominator == 2 for exact in late),
        "a line with several breaches": any(
            len(line["new_breaches"] + line["cleared_breaches"]) > 1
            for line in statement["lines"] if line["kind"] == "amendment"),
        "several missing filings": len(missing) > 1,
        "no filings at all": missing and not bank["filings"],
        "an unfiled period on its last day": unfiled and unfiled[0].end == day,
        "a warning that depends on an amendment's date":
            report_model.history_warnings(bank, calendar, counted, received)
            != report_model.history_warnings(bank, calendar, counted, kept),
    }
    return [kind for kind, is_shown in shows.items() if is_shown]


def check_report(drawn, receipts, undos, kept):
    """The ordinary report is that of a case whose `paid` was retyped after each settlement."""
    retyped = statement_model.retyped(drawn.bank, receipts)
    report = report_model.expected_report(retyped, drawn.periods, kept)
    warnings = report_model.history_warnings(drawn.bank, drawn.calendar, drawn.periods, kept)
    printed = program.json_output(case_with(drawn, receipts), undos, warnings)
    assert printed == {"banks": [report]}, "the report differs"


def check(rng):
    drawn = generator.draw_dated_case(rng)
    receipts = check_settlements(rng, drawn)
    undos, kept = generator.draw_undos(rng, drawn.bank, share=rng.choice([0, 0.3]))
    for day in rng.sample(drawn.statement_days, min(len(drawn.statement_days), 3)):
        check_statement(drawn, receipts, undos, kept, day)
    check_report(drawn, receipts, undos, kept)


for seed in range(450):
    try:
        check(Random(seed))
    except AssertionError as failure:
        raise AssertionError(f"seed {seed}") from failure
assert seen == KINDS, f"no case had: {sorted(KINDS - seen)}"
