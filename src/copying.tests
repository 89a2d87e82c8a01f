import ./samples { full_file, other_item, sparse_file }

test "forty gigabytes can need four hundred" {
  image = sparse_file("disk.img", 400 << 30, [(0, 40 << 30)])
  expect Method.archive.data_bytes(image, 4096) == 40 << 30
  expect Method.plain.data_bytes(image, 4096) == 400 << 30
}

test "each method treats holes and hard links in its own way" {
  item = sparse_file("a", 1000, [(0, 150)], names: 3)
  expect Method.plain.data_bytes(item, 100) == 3000
  expect Method.links.data_bytes(item, 100) == 1000
  expect Method.sparse.data_bytes(item, 100) == 600
  expect Method.archive.data_bytes(item, 100) == 200
}

test "one byte takes a block, and what has no data takes none" {
  method = each(Method.all)
  expect method.data_bytes(full_file("a", 1), 131072) == 131072
  expect method.data_bytes(full_file("a", 0), 4096) == 0
  expect method.data_bytes(other_item("a", each(Kind.folder, :symlink(9), :special)), 4096) == 0
}

test "a need may be more than 64 bits can hold" {
  item = sparse_file("a", Int.max_value(), [], names: 4)
  expect Method.plain.data_bytes(item, 4096) == i128(1) << 65
}
