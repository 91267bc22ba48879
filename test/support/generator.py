"""Draws cases at random. It neither runs the program nor knows the answers."""
from collections import namedtuple
from datetime import date, timedelta
from fractions import Fraction

# `lookback` has the first days of the policy's periods that this one looks back on.
Period = namedtuple("Period", "start end days terms lookback")

# One bank, whose amendments all have dates and which has no settlement yet. `calendar` has the
# policy's periods, and `periods` the ones that it filed.
DatedCase = namedtuple("DatedCase", "policy calendar bank periods settlement_days statement_days")


def draw_terms(rng):
    def rate(low_percent, high_percent):
        return Fraction(rng.randint(low_percent * 10**6, high_percent * 10**6), 10**8)

    categories = rng.sample(["a", "A", "\u00e9", "e\u0301", "", "x y"], rng.randint(1, 3))
    return {
        "ratios": {category: rate(9, 11) for category in categories},
        "carry_limit": rng.choice([0, 1, rate(0, 20), rate(0, 20)]),
        "carry_periods": rng.randint(0, 6),
        "penalty_scale": sorted(rate(0, 100) for _ in range(rng.randint(1, 4))),
        "lookback_periods": rng.randint(0, 7),
        "required_interest": rate(0, 10),
        "excess_interest": rate(0, 10),
        "days_in_year": rng.randint(360, 366),
    }


def draw_policy(rng):
    """Returns the regimes, and all of their periods."""
    regimes, calendar = [], []
    start = rng.choice([date(1, 1, 1), date(1969, 12, 1), date(2028, 2, 1), date(9990, 1, 1)])
    for _ in range(rng.randint(1, 4)):
        terms, periods = draw_terms(rng), []
        for days in rng.choices([1, 2, 7, 14, 31], k=rng.randint(0, 6)):
            periods.append({"start": str(start), "end": str(start + timedelta(days - 1))})
            lookback = [earlier.start for earlier in reversed(calendar)][:terms["lookback_periods"]]
            calendar.append(Period(**periods[-1], days=days, terms=terms, lookback=lookback))
            start += timedelta(days)
        regimes.append({"terms": terms, "periods": periods})
    return regimes, calendar


def draw_bank(rng, name, periods, calendar):
    # Holdings and requirements are near this many cents. A month of the most nearly fills 64 bits.
    scale = 10 ** rng.choice([1, 2, 4, 8, 12, 15, 17])

    def amount(low_tenths, high_tenths):
        return Fraction(rng.randint(scale * low_tenths // 10, scale * high_tenths // 10), 100)

    def report(period):
        count = len(period.terms["ratios"])
        categories = rng.sample(list(period.terms["ratios"]), count)
        deposits = {category: amount(90 // count, 110 // count) for category in categories}
        return {"period": period.start, "deposits": deposits}

    filings = [
        {**report(period), "holdings": [amount(8, 13) for _ in range(period.days)],
         "paid": {"interest": amount(0, 1), "penalty": amount(0, 1)}}
        for period in periods
    ]
    amended = rng.choices(periods, k=rng.randint(0, 12)) if periods else []
    amendments = [{"id": f"{name}-{at}", **report(period)} for at, period in enumerate(amended)]
    bank = {"name": name, "filings": filings, "amendments": amendments}
    if rng.random() < 0.7:
        bank["recorded_breaches"] = [
            period.start for period in rng.choices(calendar, k=rng.randint(0, 2 * len(calendar)))
        ]
    return bank


def draw_undos(rng, bank, share):
    """Returns the options that undo about this share of the amendments, and those that are kept."""
    undone = [amendment["id"] for amendment in bank["amendments"] if rng.random() < share]
    kept = [amendment for amendment in bank["amendments"] if amendment["id"] not in undone]
    return [f"--undo={amendment_id}" for amendment_id in undone], kept


def later(day, count):
    return str(date.fromisoformat(day) + timedelta(count))


def draw_dated_case(rng):
    policy, calendar = draw_policy(rng)
    for regime in policy:
        # A quarter of a percent a day often gives half a cent.
        rates = [Fraction(rng.randint(0, 10**7), 10**8),
                 Fraction(regime["terms"]["days_in_year"], 400)]
        if rng.random() < 0.8:
            regime["terms"]["late_interest"] = rng.choice(rates + [1])
    periods = calendar[rng.randint(0, 3):rng.choice([None, None, None, None, -1, -2])]
    bank = draw_bank(rng, "Harbour", periods, calendar)

    # Dates are drawn from a few near the periods' ends, so that they often coincide.
    ends = {period.start: period.end for period in periods}
    last = later(max(ends.values(), default="2026-01-01"), rng.choice([1, 50, 2500]))
    if rng.random() < 0.25:
        last = "9999-12-01"  # It takes centuries for late interest to outgrow 64 bits.
    near = [later(period.end, rng.randint(0, 1)) for period in periods + calendar[-2:]]
    dates = sorted({*rng.sample(near, min(len(near), 5)), last})
    for amendment in bank["amendments"]:
        amendment["received"] = rng.choice([d for d in dates if d > ends[amendment["period"]]])
    bank["amendments"].sort(key=lambda amendment: amendment["received"])

    settlement_days = [day for day in dates if rng.random() < 0.5]
    return DatedCase(policy, calendar, bank, periods, settlement_days, dates + [later(last, 30)])
