import system { FakeLog, FakeStdout }

const readme: Str = embed "../README.md"
const source: Str = embed "first_heap.stet"

test "README.md shows this very code, and what it prints" {
  code = source.cut_text("\n\n").1 else panic("the example follows a comment")
  expect readme.contains("```stet\n{code.replace("import ", "import plant/")}```")

  var stdout = FakeStdout.new()
  exit_code = with Console = edit stdout, Log = FakeLog.new() { main() }
  expect exit_code == 0 and readme.contains("```text\n{stdout.out.utf8_lossy()}```")
}
