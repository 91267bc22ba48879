// README.md's examples of the command run as it shows them.
import server/scenarios
import ../main { expect_output, with_tool }

const readme: Str = embed "../../README.md"
const lagoon: Str = embed "../../examples/lagoon.json"
const lagoon_report: Str = embed "../../examples/lagoon.txt"
const settled_statement: Str = embed "../../examples/settled.txt"

test "the first example gives its report" with scenarios {
  with_tool(() => expect_output("", lagoon, lagoon_report))
}

test "README.md shows each example's file in full" {
  expect readme.contains("\n{each(lagoon, lagoon_report, settled_statement)}```\n")
}
