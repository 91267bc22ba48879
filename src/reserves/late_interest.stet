// Simple interest on a period's correction, for as long as it's open. It runs both ways.
import ./money { rate_units }
import ./policy { Terms }

// Takes the cents that were owed to the bank times the days that they were owed, and returns cents.
// A half goes away from zero, so a debt earns the same whichever side owes it. The result may not
// fit in Money, and still be offset by another period's.
internal fn late_cents(cent_days: i128, terms: Terms) -> i128 {
  claim result == late_cents_due(cent_days, terms)

  // What's open is below 2^65 cents, the days below 2^22 and a rate below 2^27, so this fits.
  product = cent_days.abs() * terms.late_interest.units
  year = rate_units * terms.days_in_year
  cents = (2 * product + year) / (2 * year)
  if cent_days < 0 { -cents } else { cents }
}

pub spec fn late_cents_due(cent_days: Int, terms: Terms) -> Int {
  exact = cent_days * terms.late_interest.units
  year = rate_units * terms.days_in_year
  if exact >= 0 { money.rounded(exact, year) } else { -money.rounded(-exact, year) }
}
