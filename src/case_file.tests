import tasks
import ./tests/cases { Terms, case_of, island, usual_terms, weeks }

fn Case.nets(self) -> List<Text> {
  @reports().map((name, report) => "{name} {report.totals.net_to_bank}")
}

test "each bank's amendments are applied, and can be undone by id" {
  var case = Case.read(island)
  expect case.nets() == ["Harbour Bank -2.80", "Reef Savings 4.20"]
  case.undo("R-1")
  expect case.nets() == ["Harbour Bank -2.80", "Reef Savings 0.00"]
  expect case.undo("R-1") fails :unknown_amendment("R-1")
}

test "a bank's settlements are paid before any undo" {
  var case = Case.read(
    island
      .replace(`"id": "R-1"`, `"id": "R-1", "received": "2026-03-01"`)
      .replace(
        `"Reef Savings",`,
        `"Reef Savings", "settlements": [{"date": "2026-03-01", "net_to_bank": 4.20}],`,
      )
  )
  expect case.nets() == ["Harbour Bank -2.80", "Reef Savings 0.00"]
  case.undo("R-1")
  expect case.nets() == ["Harbour Bank -2.80", "Reef Savings -4.20"]
}

test "banks and amendments have their own names" {
  expect Case.read(island.replace("Reef Savings", "Harbour Bank")) fails :duplicate_bank(_)
  expect Case.read(island.replace("R-1", "H-1")) fails :shared_amendment_id("H-1")
}

test "a figure that's out of range, too fine or misnamed is refused" {
  (good, bad) = each(
    ("104000", "-104000"),
    ("67.90", "67.905"),
    ("0.10", "10"),
    ("0.146", "0.05"),
    ("365\n", "0\n"),
    (`"carry_periods": 2`, `"carry_periods": -1`),
    (`"end": "2026-02-01"`, `"end": "2026-01-01"`),
    (`"penalty": 3.50`, `"penalties": 3.50`),
    (`"demand": 830000`, `"demand": 830000, "demand": 1`),
  )
  expect Case.read(island.replace(good, bad)) fails json.Error { .. }
}

test "a damaged file is refused or assessed, with no panic or hang" (at: u16, new_byte: u8?) {
  var source = copy island.bytes
  index = Int(at) % source.size
  if new_byte is some(byte) { source[index] = byte } else { source.truncate(index) }
  _ = tasks.isolated(limits: tasks.Limits { cpu: :total(1s), memory: 1 << 28 }, () => {
    Case.read(source).nets().size catch _ { 0 }
  })
}

// From -1 to 4.
type RateUnits = Int where -100_000_000 <= it <= 400_000_000

test "each annual rate is accepted just from 0 to 1, or else is named" (drawn: RateUnits) {
  rate = reserves.Rate.units(each(Int(drawn), 0, 100_000_000, 100_000_001))
  (terms, field) = each(
    (Terms { ..usual_terms, penalty_scale: [rate] }, "penalty_scale"),
    (Terms { ..usual_terms, required_interest: rate }, "required_interest"),
    (Terms { ..usual_terms, excess_interest: rate }, "excess_interest"),
    (Terms { ..usual_terms, late_interest: rate }, "late_interest"),
  )
  reason = {
    _ = Case.read(case_of([], [weeks("2026-01-05", 4, terms)]))
    ""
  } catch e {
    "{e}"
  }

  if 0 <= rate <= 1 { expect reason == "" } else { expect reason.contains(field) }
}
