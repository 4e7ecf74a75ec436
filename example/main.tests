// Callers copy README.md's example, so it's kept here as a program, and tested as they'd use it.
import clock { FakeClock }
import system { FakeLog, FakeStdout }

const readme: Str = embed "../README.md"
const source: Str = embed "main.stet"

with Clock = FakeClock { ms: 1000 * (launch + 100) }

test "README.md shows this program" {
  expect readme.contains(
    "```stet\n" + source.replace("import retarget", "import pace/retarget") + "```"
  )
}

test "it prints what its comments say" {
  var stdout = FakeStdout.new()
  code = with Console = edit stdout, Log = FakeLog.new() { main() }
  expect code == 0
  expect stdout.out.utf8_lossy() == "1500\n2 events\n"
}
