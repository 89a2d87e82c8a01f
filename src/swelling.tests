import ./samples { full_file, sparse_file }

test "a file swells by what it needs there, less what it takes here" {
  item = sparse_file("a", 1000, [(0, 100)], names: 2)
  expect growth(:plain, item, 100) == 1900 and causes(:plain, item, 100) == [:filled, :split]
  expect growth(:sparse, item, 100) == 100 and causes(:sparse, item, 100) == [:split]
  expect growth(:archive, item, 100) == 0 and causes(:archive, item, 100) == []
  expect growth(:archive, item, 500) == 400 and causes(:archive, item, 500) == [:rounded]
}

test "a file that's compressed or unmapped swells under every method" {
  item = Item { ..full_file("a", 1000), on_disk: 100 }
  method = each(Method.all)
  expect growth(method, item, 100) == 900 and causes(method, item, 100) == [:full]
}

test "a file that swells always has a cause" (method: Method, item: Item, block_size: BlockSize) {
  if item.on_disk >= 0 and growth(method, item, block_size) > 0 {
    expect not causes(method, item, block_size).is_empty()
  }
}
