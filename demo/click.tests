import system { FakeDisk, FakeLog, FakeStdout }

const readme: Str = embed "../README.md"
const source: Str = embed "click.stet"
const bracket: [u8] = embed "bracket.stl"

fn disk_with_bracket() -> FakeDisk {
  var disk = FakeDisk.new()
  disk.files["bracket.stl"] = copy bracket
  disk
}

with Fs, Disk, FileInfo, FileControl = disk_with_bracket()

test "README.md shows this code, and what it prints" {
  code = source.cut_text("\n\n").1 else panic("the first comment has gone")
  expect readme.contains("```stet\n{code.replace("import walkmesh", "import cad/walkmesh")}```")

  var stdout = FakeStdout.new()
  exit_code = with Console = edit stdout, Log = FakeLog.new() { main() }
  expect exit_code == 0
  expect readme.contains("```text\n{stdout.out.utf8_lossy()}```")
}
