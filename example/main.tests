// Users copy README.md's example, so it's tested like the rest of the package.
import system { FakeLog, FakeStdout }

const readme: [u8] = embed "../README.md"
const source: [u8] = embed "main.stet"

with Console = FakeStdout.new(), Log = FakeLog.new()

test "README.md shows this program, and what it prints" {
  expect main() == 0
  as_imported_by_a_user = source.replace("import callsigns", "import radio/callsigns")
  expect readme.contains(concat(["```stet\n", as_imported_by_a_user, "```\n"]))
  expect readme.contains(concat(["```text\n", Console.out, "```\n"]))
}
