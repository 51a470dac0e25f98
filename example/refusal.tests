import system { FakeLog, FakeStdout }
import ./readme

const source: Str = embed "refusal.stet"

test "README.md shows this program, and what it prints" {
  var stdout = FakeStdout.new()
  code = with Console = edit stdout, Log = FakeLog.new() { main() }
  expect code == 0
  expect readme.shows(source, stdout.out.utf8_lossy())
}
