// The terms that the claims on an Account use. They repeat its arithmetic without calling it, so
// that one slip can't change both.
part of account

// A period's holdings, in cents times days.
spec fn held_cents(holdings: [Amount]) -> Int { holdings.sum(holding => holding.units) }

// A period's requirement, in cents times days.
spec fn required_cents(period: Period, terms: Terms, deposits: Deposits) -> Int {
  terms.daily_cents(deposits) * period.days()
}

spec fn is_valid_report(period: Period, terms: Terms, deposits: Deposits) -> Bool {
  terms.has_same_categories(deposits) and is_countable(required_cents(period, terms, deposits))
}

spec fn can_file(filed: [Position], policy: Policy, filing: Filing) -> Bool {
  scheduled = policy.period_starting(filing.period) else return false
  (filed.size == 0 or scheduled.period.follows(filed[filed.size - 1].period))
    and filing.holdings.size == scheduled.period.days()
    and is_countable(held_cents(filing.holdings))
    and is_valid_report(scheduled.period, scheduled.terms.value, filing.deposits)
}

spec fn is_as_filed(position: Position, policy: Policy, filing: Filing) -> Bool {
  scheduled = policy.period_starting(filing.period) else return false
  position.period.start == filing.period
    and position.period == scheduled.period
    and identical(position.terms, scheduled.terms)
    and position.held.units == held_cents(filing.holdings)
    and position.required.units
      == required_cents(scheduled.period, scheduled.terms.value, filing.deposits)
}

// A period's requirement comes from its latest amendment, or else from its filing.
spec fn in_effect(filed: Position, revisions: [Revision], at: Int) -> Volume {
  latest = revisions.last() else return filed.required
  if latest.at == at {
    latest.required
  } else {
    in_effect(filed, revisions[..revisions.size - 1], at)
  }
}
