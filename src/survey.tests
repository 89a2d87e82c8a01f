import system { FakeDisk }

with Fs, Disk, FileInfo, FileControl = FakeDisk.new()

// Returns one line for each finding.
fn findings(source: Path) -> List<Text> {
  var lines = List<Text>()
  walk(source, finding => lines.push(match finding {
    :item(item) => "{item.path}: {kind_text(item.kind)} x{item.names}, {item.name_bytes}"
    :unmapped(path, problem) => "{path}: {problem}"
    :unreadable(e) => "{e}"
  }))

  lines
}

fn kind_text(kind: Kind) -> Text {
  match kind {
    :file(map) => "file {map.touched_blocks(1)}/{map.size}"
    :symlink(size) => "symlink {size}"
    :folder => "folder"
    :special => "special"
  }
}

test "each kind of thing is found, and links aren't followed" {
  Fs.write_file("top/sub/notes", "hello")
  Fs.write_file("outside/big", "0123456789")
  file_details.make_symlink("/here/outside", "top/link")
  file_details.make_pipe("top/pipe", 0o600)
  expect findings("top") == [
    ".: folder x1, 0",
    "link: symlink 13 x1, 4",
    "pipe: special x1, 4",
    "sub: folder x1, 3",
    "sub/notes: file 5/5 x1, 5",
  ]
}

test "only the names inside the tree count" {
  Fs.write_file("top/a", "hello")
  Fs.write_file("top/b", "hello")
  file_details.make_hard_link("top/a", "top/again")
  file_details.make_hard_link("top/a", "a-outside")
  file_details.make_hard_link("top/b", "b-outside")
  expect findings("top") == [".: folder x1, 0", "a: file 5/5 x2, 6", "b: file 5/5 x1, 1"]
}

test "the source may be a file, or a link to a folder" {
  Fs.write_file("top/a", "hello")
  file_details.make_symlink("/here/top", "link")
  expect findings("top/a") == [".: file 5/5 x1, 0"]
  expect findings("link") == findings("top")
  expect findings("nowhere") fails io.Error { reason: :missing, .. }
}

test "what can't be read is reported, and the walk goes on" {
  for path in ["top/a/hidden", "top/b", "top/c"] { Fs.write_file(path, "x") }
  file_details.chmod("top/a", 0)
  Fs.denied = ["top/b"]
  expect findings("top") == [
    ".: folder x1, 0",
    "a: folder x1, 1",
    `"a": access is denied`,
    `"b": access is denied`,
    "c: file 1/1 x1, 1",
  ]
}
