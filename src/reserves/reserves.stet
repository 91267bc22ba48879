// Reassesses banks' past reserve compliance after they amend their deposit reports. Make a Policy,
// file each period in a bank's Account, amend or undo, and then call `Account.reassess` or
// `Account.statement`.
pub module

import ./account
import ./assessment
import ./carryover
import ./corrections
import ./money
import ./policy
import ./statement

pub type Money = money.Money
pub type Amount = money.Amount
pub type MoneyDays = money.MoneyDays
pub type Volume = money.Volume
pub type Rate = money.Rate
pub type Share = money.Share
pub type AnnualRate = money.AnnualRate
pub type DaysInYear = money.DaysInYear

pub type Policy = policy.Policy
pub type Regime = policy.Regime
pub type Terms = policy.Terms
pub type PenaltyScale = policy.PenaltyScale
pub type Period = policy.Period
pub type Deposits = policy.Deposits
pub type BrokenCalendar = policy.BrokenCalendar
pub type BadReport = policy.BadReport

pub type Account = account.Account
pub type Filing = account.Filing
pub type Amendment = account.Amendment
pub type Settlement = account.Settlement
pub type Refusal = account.Refusal
pub type Warning = account.Warning

pub type Finding = assessment.Finding
pub type Breach = assessment.Breach
pub type Draw = carryover.Draw

pub type Paid = corrections.Paid
pub type Reassessed = corrections.Reassessed
pub type Outcome = corrections.Outcome
pub type Totals = corrections.Totals
pub type TotalTooLarge = corrections.TotalTooLarge

pub type Statement = statement.Statement
pub type Line = statement.Line
pub type Entry = statement.Entry
pub type Effect = statement.Effect
pub type Figures = statement.Figures

// Adds up a bank's corrections.
pub fn totals(periods: [Reassessed]) -> Totals fails TotalTooLarge {
  claim never panics
  claim succeeds == corrections.can_total(periods)
  claim if succeeds { result.adds_up(periods) }

  corrections.totals(periods)
}
