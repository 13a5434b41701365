import system { FakeLog, FakeStdout }

const readme: [u8] = embed "../README.md"
const source: [u8] = embed "main.stet"

test "the README shows this program, as a user would import it, and what it prints" {
  var stdout = FakeStdout.new()
  with Console = edit stdout, Log = FakeLog.new() { expect main() == 0 }

  program = source.utf8_lossy().replace("import offers", "import local/offers")
  expect readme.contains("```stet\n{program}```")
  expect readme.contains("```text\n{stdout.out.utf8_lossy()}```")
}
