// Callers copy README.md's example, so it's kept in main.stet too, where it can be tested.

import system { FakeLog, FakeStdout }

const readme: Str = embed "../README.md"
const source: Str = embed "main.stet"

test "README.md shows this program, and what it prints" {
  var stdout = FakeStdout.new()
  code = with Console = edit stdout, Log = FakeLog.new() { main() }
  expect code == 0

  as_added = source.replace("import verdict", "import local/verdict")
  expect readme.contains("```stet\n{as_added}```\nThat prints:\n```\n{stdout.out.utf8_lossy()}```")
}
