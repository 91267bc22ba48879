"""A slow model of the report and its warnings, in exact fractions, by README.md and NOTES.md."""
from fractions import Fraction
from math import floor

# By whether a period was in breach as filed, and whether it is now.
OUTCOMES = {
    (False, False): "compliant", (False, True): "new_breach",
    (True, False): "cleared_breach", (True, True): "breach",
}


def nearest_cent(amount):
    return Fraction(floor(amount * 100 + Fraction(1, 2)), 100)


def assess(periods, bank, amendments):
    filings, recorded = bank["filings"], bank.get("recorded_breaches", [])
    reports = {report["period"]: report["deposits"] for report in filings + amendments}
    findings, unspent, breaches = [], [], set(recorded) - set(reports)
    for now, ((start, _, days, terms, lookback), filing) in enumerate(zip(periods, filings)):
        average = nearest_cent(sum(reports[start][c] * r for c, r in terms["ratios"].items()))
        required, held = average * days, sum(filing["holdings"])
        shortfall, surplus = max(required - held, 0), max(held - required, 0)

        sources = []
        for last_use, at in sorted((i + periods[i].terms["carry_periods"], i) for i in range(now)):
            amount = min(shortfall, unspent[at])
            if now <= last_use and amount > 0:
                unspent[at] -= amount
                shortfall -= amount
                sources.append({"period": periods[at].start, "amount": amount})
        unspent.append(min(surplus, Fraction(floor(required * terms["carry_limit"] * 100), 100)))

        earned = (held - surplus) * terms["required_interest"] + surplus * terms["excess_interest"]
        finding = {
            "average_required": average, "average_held": nearest_cent(held / days),
            "required": required, "held": held, "carried_in": sources, "carried_out": unspent[now],
            "interest": nearest_cent(earned / terms["days_in_year"]),
        }
        if shortfall > 0:
            offense = 1 + len(breaches.intersection(lookback))
            breaches.add(start)
            rate = terms["penalty_scale"][:offense][-1]
            finding["breach"] = {
                "shortfall": shortfall, "offense": offense, "rate": rate,
                "penalty": nearest_cent(shortfall * rate / terms["days_in_year"]),
            }
        findings.append(finding)
    return findings


def breach_figure(finding, name):
    return finding["breach"][name] if "breach" in finding else 0


def expected_report(bank, periods, amendments):
    """Returns one bank's part of the JSON report, given the amendments that haven't been undone."""
    filings = bank["filings"]
    histories = assess(periods, bank, []), assess(periods, bank, amendments)
    rows = [
        {"start": period.start, "end": period.end, "original": original, "revised": revised,
         "outcome": OUTCOMES["breach" in original, "breach" in revised], "paid": filing["paid"],
         "penalty_correction": breach_figure(revised, "penalty") - filing["paid"]["penalty"],
         "interest_correction": revised["interest"] - filing["paid"]["interest"]}
        for period, filing, original, revised in zip(periods, filings, *histories)
    ]
    totals = {key: sum(row[key] for row in rows)
              for key in ("interest_correction", "penalty_correction")}
    totals["net_to_bank"] = totals["interest_correction"] - totals["penalty_correction"]
    return {"name": bank["name"], "periods": rows, "totals": totals}


def history_warnings(bank, calendar, periods, amendments):
    """Takes the periods and the amendments that count."""
    recorded = bank.get("recorded_breaches", [])
    findings = assess(periods, bank, amendments)
    breaches = [period for period, finding in zip(periods, findings) if "breach" in finding]

    def might_be_covered(breach):
        return any(
            breach in calendar[at + 1:][:earlier.terms["carry_periods"]]
            for at, earlier in enumerate(calendar)
            if earlier.start < bank["filings"][0]["period"]
            and earlier.start not in recorded and earlier.terms["carry_limit"] != 0)

    warnings = [f"breach {breach.start} might be covered by a surplus from before the first filing"
                for breach in breaches if might_be_covered(breach)]
    compliant = {period.start for period in periods if period not in breaches}
    warnings += [f"recorded breach {start} doesn't count, since its period is compliant"
                 for start in sorted(compliant.intersection(recorded))]
    return [f"{bank['name']}: {warning}" for warning in warnings]


def figure(amount):
    whole, cents = divmod(abs(int(amount * 100)), 100)
    return f"{'-' if amount < 0 else ''}{whole:,}.{cents:02}"


def who_owes(net):
    if net == 0:
        return "Nothing is owed on balance."
    return f"The bank {'is owed' if net > 0 else 'owes'} {figure(abs(net))}."


def finding_line(label, finding, outcome):
    amounts = [
        finding["average_required"], finding["average_held"],
        sum(source["amount"] for source in finding["carried_in"]),
        finding["carried_out"], breach_figure(finding, "shortfall"),
    ]
    offense = f", offense {finding['breach']['offense']}" if "breach" in finding else ""
    return " ".join([label, *map(figure, amounts), outcome.replace("_", " ") + offense])


def expected_lines(report):
    """Yields one bank's part of the text report, without its blank lines or padding."""
    yield report["name"]
    yield "Period Avg required Avg held Carried in* Carried out* Shortfall* Finding"
    for row in report["periods"]:
        yield finding_line(row["start"], row["revised"], row["outcome"])
        if row["original"] != row["revised"]:
            outcome = "breach" if "breach" in row["original"] else "compliant"
            yield finding_line("as filed", row["original"], outcome)

    yield "Period Penalty due Paid Correction Interest due Paid Correction"
    for row in report["periods"]:
        due, paid = row["revised"], row["paid"]
        amounts = [breach_figure(due, "penalty"), paid["penalty"], row["penalty_correction"],
                   due["interest"], paid["interest"], row["interest_correction"]]
        yield " ".join([row["start"], *map(figure, amounts)])

    totals = report["totals"]
    yield (f"Penalties change by {figure(totals['penalty_correction'])} "
           f"and interest by {figure(totals['interest_correction'])}. "
           f"{who_owes(totals['net_to_bank'])}")
