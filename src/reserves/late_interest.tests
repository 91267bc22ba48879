import ./samples { sample_terms }

test "late interest is rounded to the nearest cent, with a half going away from zero" {
  terms = Terms { ..sample_terms(), late_interest: 0.36 }
  (cent_days, cents) = each((0, 0), (499, 0), (500, 1), (1_499, 1), (2_500, 3))
  expect late_cents(cent_days, terms) == cents
  expect late_cents(-cent_days, terms) == -cents
}
