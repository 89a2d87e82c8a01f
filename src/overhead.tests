import ./attributes { Attribute }
import ./copying { Kind }
import ./samples { attribute, full_file, other_item, sparse_file }

fn disk(block_size: BlockSize) -> Destination { Destination { block_size, free: 0 } }

test "a small file costs a name, and perhaps an inode" {
  item = full_file("notes", 10)
  expect low(:plain, item) == 8 + 5
  expect high(:plain, item, disk(4096)) == 128 + 4 * 5 + 1024 + 8 + 64
}

test "a folder or a symbolic link may take a whole block" {
  expect high(:plain, other_item("a", :folder), disk(131072)) == 132 + 1024 + 131072
  expect high(:plain, other_item("a", :symlink(100)), disk(4096)) == 132 + 1024 + 4096
  expect low(:plain, other_item("a", :symlink(100))) == 9 + 100
}

test "a short symbolic link may cost only its name" {
  expect low(:plain, other_item("a", :symlink(59))) == 9
  expect low(:plain, other_item("a", :symlink(60))) == 9 + 60
}

test "hard links that are kept share an inode, but each has its name" {
  item = full_file("a", 0, names: 3)
  expect high(:links, item, disk(4096)) == 3 * 132 + 1024
  expect high(:plain, item, disk(4096)) == 3 * 132 + 3 * 1024
}

test "a source's name adds to the high overhead as any other does, and nothing to the low" {
  method = each(Method.all)
  sources = each(0..=3)
  below = full_file("notes", 10, names: 3)
  item = Item {
    ..below,
    source_names: sources,
    source_name_bytes: 5 * sources,
    name_bytes: 5 * (3 - sources),
  }

  expect high(method, item, disk(4096)) == high(method, below, disk(4096))
  expect low(method, item) == (3 - sources) * (8 + 5)
}

test "a file in many pieces needs a block to list them, if its holes are kept" {
  item = sparse_file("a", 1000, [(0, 1), (200, 201), (400, 401), (600, 601), (800, 801)])
  expect high(:sparse, item, disk(100)) == 132 + 1024 + 5 * 8 + 5 * 64 + 100
  expect high(:plain, item, disk(100)) == 132 + 1024 + 10 * 8 + 64
}

test "space that's reserved in a hole may be written out" {
  bare = sparse_file("a", 1 << 30, [(0, 4096)])
  reserved = Item { ..bare, on_disk: 4096 + (64 << 20) }
  pieces = (64 << 20) / 4096
  expect high(:archive, reserved, disk(4096)) - high(:archive, bare, disk(4096))
    == pieces * (4096 + 8 + 64) + 4096
  expect high(:archive, reserved, disk(8192)) - high(:archive, bare, disk(8192))
    == pieces * (8192 + 8 + 64) + 8192
  expect high(:plain, reserved, disk(4096)) == high(:plain, bare, disk(4096))
}

test "reserved space can't fill more than the holes" {
  reserved = Item { ..sparse_file("a", 2 << 20, [(0, 4096)]), on_disk: 5 * 4096 }
  index = 2 * 8 + 5 * 64 + (1 << 20)
  expect high(:archive, reserved, disk(1 << 20)) == 132 + 1024 + (1 << 20) + index
}

// Returns what the attributes add to the high overhead of a file with one name.
fn cost_of(attributes: List<Attribute>, block_size: BlockSize = 4096) -> i128 {
  bare = full_file("a", 1)
  high(:plain, Item { ..bare, attributes }, disk(block_size)) - high(:plain, bare, disk(block_size))
}

test "attributes are free while they all fit in the inode, and then take a block" {
  label = attribute("security.selinux", 37)
  expect cost_of([label]) == 0 and cost_of([label, attribute("user.a", 4)]) == 0
  expect cost_of([label, attribute("user.a", 5)]) == 4096
  expect cost_of([attribute("user.{"n".repeat(72)}", 0)]) == 0
  expect cost_of([attribute("user.{"n".repeat(73)}", 0)], 65536) == 65536
  expect cost_of([attribute("user.a", 4040)]) == 4096
}

test "past one block, each attribute may take blocks of its own" {
  expect cost_of([attribute("user.a", 4041)]) == 4096 + (1024 + 4096 + 8 + 64)
  expect cost_of([attribute("user.a", 4000)], 1024) == 1024 + (1024 + 4 * (1024 + 8) + 64)
  expect cost_of([attribute("user.a", 3000), attribute("user.b", 3000)], 65536)
    == 65536 + 2 * (1024 + 65536 + 8 + 64)
}

test "attributes count once for each copy, and only in the high overhead" {
  method = each(Method.all)
  kind = each(Kind.folder, :symlink(9), :special, full_file("a", 1).kind)
  bare = Item { ..other_item("a", kind), names: 3 }
  item = Item { ..bare, attributes: [attribute("user.a", 300)] }
  expect high(method, item, disk(4096)) - high(method, bare, disk(4096))
    == if method is :links | :archive { 4096 } else { 3 * 4096 }
  expect low(method, item) == low(method, bare)
  expect method.data_bytes(item, 4096) == method.data_bytes(bare, 4096)
}

// Reserved space is a hole until it has been read, and then it's data.
type Page = hole | written | reserved | reserved_and_read_later

fn file_of(pages: [Page], page_size: BlockSize, is_later: Bool) -> Item {
  var spans = List<(Int, Int)>()
  for at, page in pages {
    if page == :written or (is_later and page == :reserved_and_read_later) {
      spans.push((at * page_size, (at + 1) * page_size))
    }
  }

  on_disk = pages.count(page => page != :hole) * page_size
  Item { ..sparse_file("a", pages.size * page_size, spans), on_disk, source_block_size: page_size }
}

fn most_need(method: Method, item: Item, block_size: BlockSize) -> i128 {
  method.data_bytes(item, block_size) + high(method, item, disk(block_size))
}

test "reading a file can't turn a yes into a no" (pages: List<Page>, method: Method) {
  for block_size in [512, 3000, 4096, 6000, 8192, 32768] {
    for page_size in [1024, 4096] {
      expect most_need(method, file_of(pages, page_size, true), block_size)
        <= most_need(method, file_of(pages, page_size, false), block_size)
    }
  }
}

test "where inodes take no space, each copy saves its own and no other" {
  method = each(Method.all)
  item = Item { ..full_file("a", 1, names: 3), attributes: [attribute("user.a", each(0, 5000))] }
  expect high(method, item, disk(4096))
      - high(method, item, Destination { ..disk(4096), file_system: :ext4 })
    == if method is :links | :archive { 1024 } else { 3 * 1024 }
}
