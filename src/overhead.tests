import ./samples { full_file, other_item, sparse_file }

test "a small file costs a name, and perhaps an inode" {
  item = full_file("notes", 10)
  expect low(:plain, item) == 8 + 5
  expect high(:plain, item, 4096) == 128 + 4 * 5 + 1024 + 8 + 64
}

test "a folder or a symbolic link may take a whole block" {
  expect high(:plain, other_item("a", :folder), 131072) == 132 + 1024 + 131072
  expect high(:plain, other_item("a", :symlink(100)), 4096) == 132 + 1024 + 4096
  expect low(:plain, other_item("a", :symlink(100))) == 9 + 100
}

test "hard links that are kept share an inode, but each has its name" {
  item = full_file("a", 0, names: 3)
  expect high(:links, item, 4096) == 3 * 132 + 1024
  expect high(:plain, item, 4096) == 3 * 132 + 3 * 1024
}

test "a file in many pieces needs a block to list them, if its holes are kept" {
  item = sparse_file("a", 1000, [(0, 1), (200, 201), (400, 401), (600, 601), (800, 801)])
  expect high(:sparse, item, 100) == 132 + 1024 + 5 * 8 + 5 * 64 + 100
  expect high(:plain, item, 100) == 132 + 1024 + 10 * 8 + 64
}

test "space that's reserved in a hole may be written out" {
  bare = sparse_file("a", 1 << 30, [(0, 4096)])
  reserved = Item { ..bare, on_disk: 4096 + (64 << 20) }
  expect high(:archive, reserved, 4096) - high(:archive, bare, 4096) == 64 << 20
  expect high(:plain, reserved, 4096) == high(:plain, bare, 4096)
}
