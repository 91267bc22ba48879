// Words amounts for people to read, alike in a report and in a statement.
import ./reserves/reserves { Money }

pub fn figure<D: Decimal>(value: D) -> Text { value.text().with_commas() }

pub fn who_owes(net_to_bank: Money) -> Text {
  // The sign is dropped from the text, since the most negative Money has no absolute value.
  net = figure(net_to_bank)
  if net_to_bank > 0 {
    "The bank is owed {net}."
  } else if net_to_bank < 0 {
    "The bank owes {net.trim_prefix("-")}."
  } else {
    "Nothing is owed on balance."
  }
}
