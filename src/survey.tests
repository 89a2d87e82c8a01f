import system { At, FakeDisk }
import tasks
import unix { FileInfo }
import ./samples { FakeAttributes, attribute }

with Fs, Disk, FileInfo, FileControl = FakeDisk.new(), Attributes = FakeAttributes {}

fn walk(all: [Source], wants_names: Bool, report: fn(Finding)) {
  var whole = Survey(wants_names)
  for source in all { whole.walk(source, report) }
  whole.finish(report)
}

fn alone(path: Path) -> List<Source> { [Source { path, role: :alone }] }

fn findings(source: Path) -> List<Text> { findings_in(alone(source)) }

// Returns one line for each finding, but for the listing of the sources.
fn findings_in(all: [Source]) -> List<Text> {
  var lines = List<Text>()
  walk(all, false, finding => match finding {
    :item(item) =>
      lines.push("{item.path}: {kind_text(item.kind)} x{item.names}, {item.name_bytes}")
    :unmapped(path, problem) | :attributes_unreadable(path, problem) =>
      lines.push("{path}: {problem}")
    :unreadable(e) => lines.push("{e}")
    :listing(listing) => { expect listing.is_of_sources }
  })

  lines
}

fn kind_text(kind: Kind) -> Text {
  match kind {
    :file(map) => "file {map.touched_blocks(1)}/{map.size}"
    :symlink(size) => "symlink {size}"
    :folder => "folder"
    :special => "special"
  }
}

test "each kind of thing is found, and links aren't followed" {
  Fs.write_file("top/sub/notes", "hello")
  Fs.write_file("outside/big", "0123456789")
  file_details.make_symlink("/here/outside", "top/link")
  file_details.make_pipe("top/pipe", 0o600)
  expect findings("top") == [
    ".: folder x1, 0",
    "link: symlink 13 x1, 4",
    "pipe: special x1, 4",
    "sub: folder x1, 3",
    "sub/notes: file 5/5 x1, 5",
  ]
}

test "only the names inside the tree count" {
  Fs.write_file("top/a", "hello")
  Fs.write_file("top/b", "hello")
  file_details.make_hard_link("top/a", "top/again")
  file_details.make_hard_link("top/a", "a-outside")
  file_details.make_hard_link("top/b", "b-outside")
  expect findings("top") == [".: folder x1, 0", "a: file 5/5 x2, 6", "b: file 5/5 x1, 1"]
}

test "the source may be a file or a link, which only a slash follows" {
  Fs.write_file("top/a", "hello")
  file_details.make_symlink("/here/top", "link")
  expect findings("top/a") == [".: file 5/5 x1, 0"]
  expect findings("link") == [".: symlink 9 x1, 0"]
  expect findings("link/") == findings("top")
  expect findings("nowhere") fails io.Error { reason: :missing, .. }
}

test "what can't be read is reported, and the walk goes on" {
  for path in ["top/a/hidden", "top/b", "top/c"] { Fs.write_file(path, "x") }
  file_details.chmod("top/a", 0)
  Fs.denied = ["top/b"]
  expect findings("top") == [
    ".: folder x1, 0",
    "a: folder x1, 1",
    `"a": access is denied`,
    `"b": access is denied`,
    "c: file 1/1 x1, 1",
  ]
}

test "each kind of thing has its own attributes, or is reported and still counted" {
  Fs.write_file("top/sub/file", "x")
  file_details.make_hard_link("top/sub/file", "top/sub/other-name")
  file_details.make_symlink("/here/top/sub/file", "top/link")
  file_details.make_pipe("top/pipe", 0o600)
  everything = findings("top")

  below = each("", "link", "pipe", "sub", "sub/file")
  path = if below == "" { "." } else { below }
  Attributes.by_path[below] = [attribute("user.a", 300)]
  walk(alone("top"), false, finding => if finding is :item(item) {
    expect item.attributes == if item.path == path { [attribute("user.a", 300)] } else { [] }
  })

  Attributes.denied = [below]
  expect findings("top").sorted() == (everything + ["{path}: Permission denied"]).sorted()
}

// FakeDisk never gives two files one inode number, but real disks each have their own numbers.
// This numbers each file by its size instead.
type InodesBySize {}

InodesBySize is FileInfo {
  fn stat(self, at: At, follow: Bool) -> FileInfo.stat {
    match FileInfo.stat(at, follow) {
      :ok(metadata) if metadata.kind == :file => :ok(Metadata { ..metadata, inode: metadata.size })
      other => other
    }
  }

  forward stat_of, id_of, open_parent, read_folder, read_names, read_link_in, disk_space
  forward get_attribute, read_attributes, check_access, has_writer_in, real_path_of
  forward take_cause, forget_causes, are_new_files_private
}

test "files on different disks aren't hard links, though they share an inode number" {
  Fs.write_file("top/a", "hello")
  Fs.write_file("top/disk/b", "world")
  Fs.mount("top/disk")
  file_details.make_hard_link("top/a", "top/z")
  file_details.make_hard_link("top/disk/b", "top/disk/c")
  file_details.make_hard_link("top/disk/b", "top/disk/d")
  with FileInfo = InodesBySize {} {
    a = file_details.metadata("top/a", false) else panic("it was just written")
    b = file_details.metadata("top/disk/b", false) else panic("it was just written")
    expect a.inode == b.inode and a.device != b.device
    expect findings("top")
      == [".: folder x1, 0", "disk: folder x1, 4", "a: file 5/5 x2, 2", "disk/b: file 5/5 x3, 3"]
  }
}

test "a file that's removed before it's examined is left out, and its folder is reported" {
  for path in ["top/sub/a", "top/sub/b", "top/sub/c"] { Fs.write_file(path, "x") }
  var paths = List<Text>(), unreadable = List<io.Error>()
  walk(alone("top"), false, finding => match finding {
    :item(item) => {
      if item.path == "sub/a" {
        io.remove("top/sub/b") catch _ { panic("it's there") }
      }

      paths.push(item.path)
    }
    :unreadable(e) => unreadable.push(e)
    :listing(listing) => { expect listing.is_of_sources }
    :unmapped(_, _) => panic("nothing is sparse")
    :attributes_unreadable(_, _) => panic("no attributes are denied")
  })

  expect paths == [".", "sub", "sub/a", "sub/c"]
  expect unreadable == [io.Error { path: "sub", reason: :changed }]
}

// Walks "top", and moves `from` to `to` just after the walk has handed on `when`. Returns the sizes
// of the files that it found, and what it said that it couldn't read.
fn walk_while_moving(when: Str, from: Str, to: Str) -> (Set<Int>, List<Text>) {
  var found = Set<Int>(), unreadable = List<Text>()
  walk(alone("top"), false, finding => match finding {
    :item(item) => {
      if item.kind is :file(map) { found.add(map.size) }
      if item.path == when { move(from, to) }
    }
    :unreadable(e) => unreadable.push("{e}")
    :listing(listing) => { expect listing.is_of_sources }
    :unmapped(_, _) => panic("nothing is sparse")
    :attributes_unreadable(_, _) => panic("no attributes are denied")
  })

  (found, unreadable)
}

fn move(from: Str, to: Str) {
  _ = tasks.sleep(1s)
  io.Folder.open_to_edit("top").rename(from, to) catch e { panic("couldn't move it: {e}") }
}

test "a download that's renamed during the walk isn't passed over in silence" {
  Fs.write_file("top/a", "x")
  Fs.write_file("top/film.part", "hello")
  (found, unreadable) = walk_while_moving("a", "film.part", "film")
  expect found.has(5) or not unreadable.is_empty()
}

test "whatever is moved from a folder that the walk has reached, it's found or the walk says so" {
  files = ["a", "b/c", "b/d/e", "b/f", "g/h", "i"]
  for at, path in files { Fs.write_file("top/{path}", "x".repeat(at)) }

  in_order = [".", "a", "b", "b/c", "b/d", "b/d/e", "b/f", "g", "g/h", "i"]
  now = each(0..in_order.size)
  from = in_order[each(1..in_order.size)]
  to = each("", "b/", "b/d/", "g/") + each("0", "z")
  is_reached = from.cut_last('/') is (_, none) or in_order[..=now].has(from.cut_last('/').0)
  if not is_reached or to.starts_with("{from}/") { return }

  (found, unreadable) = walk_while_moving(in_order[now], from, to)
  expect found.size == files.size or not unreadable.is_empty()
}

test "whichever call fails, the walk either finds everything or says that it didn't" {
  for path in ["top/a", "top/sub/b", "top/sub/deep/c", "top/z"] { Fs.write_file(path, "x") }
  file_details.make_hard_link("top/a", "top/sub/again")
  file_details.make_symlink("/here/top/a", "top/link")
  everything = findings("top")

  var noticed = 0, calls_before = 0
  loop {
    Fs.failing_calls = [calls_before]
    var is_partial = false
    walk(alone("top"), false, finding => if finding is :unreadable(_) {
      is_partial = true
    }) catch _ {
      is_partial = true
    }

    if not Fs.failing_calls.is_empty() { break }  // The walk makes fewer calls than that.

    Fs.failing_calls = [calls_before]
    if is_partial { noticed += 1 } else { expect findings("top") == everything }
    calls_before += 1
  }

  // Each name takes at least one call.
  expect noticed >= everything.size
}

test "each name is in its own folder's listing, with its file's attributes" {
  for path in ["top/a", "top/sub/deep/b", "top/sub/z"] { Fs.write_file(path, "x") }
  file_details.make_hard_link("top/a", "top/sub/again")
  file_details.make_pipe("top/tube", 0o600)
  Attributes.by_path["a"] = [attribute("user.a", 300)]

  var lines = List<Text>()
  walk(alone("top"), true, finding => if finding is :listing(listing) {
    shown = listing.names.map(name => {
      "{name.path.utf8_lossy()} {name.kind.name} {name.packed_attribute_bytes}"
    })

    lines.push("{listing.prefix.utf8_lossy()}: {shown.join(", ")}")
  })

  expect lines == [
    "sub/deep/: b file 0",
    "sub/: again file 320, deep folder 0, z file 0",
    ": a file 320, sub folder 0, tube pipe 0",
    ": . folder 0",
  ]
}

fn several(paths: [Path]) -> List<Source> {
  paths.map(path => Source { path, role: :one_of_several(system.raw_name_bytes(path.display())) })
}

test "hard links are matched across sources, and a source may be one of them" {
  Fs.write_file("b/first", "hello")
  Fs.write_file("c/other", "x")
  file_details.make_hard_link("b/first", "a")
  file_details.make_hard_link("b/first", "c/second")
  file_details.make_hard_link("b/first", "dd")
  all = several(["a", "b", "c", "dd"])
  expect findings_in(all)
    == ["b: folder x1, 0", "c: folder x1, 0", "c/other: file 1/1 x1, 5", "a: file 5/5 x4, 11"]
  walk(all, false, finding => if finding is :item(item) and item.path == "a" {
    expect item.source_names == 2 and item.source_name_bytes == 3
  })
}

test "one of several sources that changes is named, as is a folder in it" {
  for path in ["notes", "top/sub/a"] { Fs.write_file(path, "x") }
  var changed = List<Text>()
  walk(several(["notes", "top"]), false, finding => {
    if finding is :item(item) and item.path == "top/sub/a" { move("sub/a", "a") }
    if finding is :unreadable(e) { changed.push(e.path) }
  })

  expect changed == ["top/sub", "top"]
}

test "whichever call fails, one of several sources is never just reported as unreadable" {
  for path in ["a/x", "b/sub/y", "c"] { Fs.write_file(path, "x") }
  all = several(["a", "b", "c"])
  var named = Set<Text>(), calls_before = 0
  while Fs.failing_calls.is_empty() {
    Fs.failing_calls = [calls_before]
    walk(all, false, finding => if finding is :unreadable(e) {
      expect e.path is "a/x" | "b/sub" | "b/sub/y"
    }) catch io.Error(e) {
      named.add(e.path)
    }

    calls_before += 1
  }

  expect named.keys() == ["a", "b", "c"]
}
