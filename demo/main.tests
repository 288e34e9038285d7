import system { FakeLog, FakeStdout }

const readme: Str = embed "../README.md"
const source: Str = embed "main.stet"

test "the sleeper loses its request and its large stack, and still gets its message" {
  var stdout = FakeStdout.new()
  code = with Console = edit stdout, Log = FakeLog.new() { main() }
  expect code == 0
  expect stdout.out.utf8_lossy().lines() == [
    "deep:   0 objects freed, and a stack of 4096 words",
    "asleep: 1 object freed, and a stack of 64 words",
    "woken:  42",
  ]

  expect readme.contains("```text\n{stdout.out.utf8_lossy()}```")
}

test "README.md's example is this program, but for the name that it imports" {
  program = source.cut_text("import ").1 else panic("it imports the package")
  expect readme.contains("```stet\nimport local/{program}```")
}
