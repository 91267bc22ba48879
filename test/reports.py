#!/usr/bin/env python3
"""Runs the built program on generated cases and undos, and compares every figure and warning of both
of its reports with the model's."""
from random import Random

from support import generator, program, report_model

# The seeds have to give each outcome, and both warnings, which go by their first word here.
KINDS = {*report_model.OUTCOMES.values(), "warning: breach", "warning: recorded"}


def check(seed):
    """Returns the KINDS that the case had."""
    rng = Random(seed)
    policy, calendar = generator.draw_policy(rng)
    case, reports, warnings, undos = {"policy": policy, "banks": []}, [], [], []
    for name in rng.sample(["Harbour", "Reef", "Lagoon"], rng.randint(1, 3)):
        periods = calendar[rng.randint(0, 3):]
        bank = generator.draw_bank(rng, name, periods, calendar)
        undone, kept = generator.draw_undos(rng, bank, share=0.3)
        case["banks"].append(bank)
        reports.append(report_model.expected_report(bank, periods, kept))
        warnings += report_model.history_warnings(bank, calendar, periods, kept)
        undos += undone
    rng.shuffle(undos)

    printed = program.json_output(case, undos, warnings)
    assert printed == {"banks": reports}, f"seed {seed}: the JSON differs"

    *lines, _footnote = program.text_output(case, undos, warnings)
    expected = [line for report in reports for line in report_model.expected_lines(report)]
    assert lines == expected, f"seed {seed}: the text differs"

    outcomes = {row["outcome"] for report in reports for row in report["periods"]}
    return outcomes | {f"warning: {warning.split()[1]}" for warning in warnings}


missing = KINDS.difference(*map(check, range(300)))
assert not missing, f"no case had: {sorted(missing)}"
