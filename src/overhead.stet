// Estimates the space that a copy takes beyond its data. That depends on the file system and on how
// it was made, so it's a range from a lean one to a wasteful one.
import ./attribute_costs { value_bytes_there }
import ./blocks { BlockSize, DataMap }
import ./copying { Item, Method }
import ./destinations { Destination }
import ./inodes { index_bytes, inode_bytes }

const lean_entry_bytes = 8  // ext4's folder entry, without the name
const target_bytes_in_inode = 59  // ext4 keeps a symbolic link's target there if it's this short.
const wasteful_entry_bytes = 128  // an entry in a half-empty index
const wasteful_bytes_per_name_byte = 4  // UTF-16, in a half-empty index

// Returns the free space that even a lean file system takes, for names and symbolic links' targets.
pub fn low(method: Method, item: Item) -> i128 {
  claim result >= 0

  // A source's entry goes in a folder that's already there, and may have room.
  entries = i128(item.names - item.source_names) * lean_entry_bytes + item.name_bytes
  target_bytes = if item.kind is :symlink(size) and size > target_bytes_in_inode { size } else { 0 }
  entries + i128(target_bytes) * method.copies(item)
}

// Returns what a wasteful file system takes.
pub fn high(method: Method, item: Item, destination: Destination) -> i128 {
  // Each copy has room for the values of its attributes, and of the lists that it inherits.
  claim result >= low(method, item) + method.copies(item) * value_bytes_there(item, destination)

  block_size = destination.block_size
  name_bytes = i128(item.name_bytes) + item.source_name_bytes
  entries = i128(item.names) * wasteful_entry_bytes + name_bytes * wasteful_bytes_per_name_byte
  extra: i128 = match item.kind {
    :file(map) if method.keeps_holes => with_holes_bytes(item, map, block_size)
    :file(map) => index_bytes(map.all_blocks(block_size), min(map.size, 1), block_size)
    :folder => block_size
    :symlink(size) => i128(size.ceil_div(block_size)) * block_size
    :special => 0
  }

  own_inode = if destination.inodes_take_space() { inode_bytes } else { 0 }
  attributes = attribute_costs.bytes_outside_inode(item, destination)
  entries + (own_inode + extra + attributes) * method.copies(item)
}

// A source's name adds to the high overhead as any other name does, and nothing to the low.
pub proof fn source_names_only_add_to_high(
  method: Method,
  item: Item,
  name_size: Size,
  destination: Destination,
) {
  require item.source_names < item.names, name_size <= item.name_bytes
  require item.source_name_bytes + name_size <= Int.max_value()

  spec as_source = Item {
    ..item,
    source_names: item.source_names + 1,
    source_name_bytes: item.source_name_bytes + name_size,
    name_bytes: item.name_bytes - name_size,
  }

  claim low(method, as_source) == low(method, item) - (8 + name_size)
  claim if item.names == 1 and item.name_bytes == name_size and item.kind is not :symlink(_) {
    low(method, as_source) == 0
  }

  claim high(method, as_source, destination) == high(method, item, destination)
}

// Returns the most that one copy takes beyond its data, if its holes are kept. The source may have
// reserved space in them, as by fallocate. Linux reports that as data once it has been read, so the
// copy may write it out. It doesn't say where that space is, so each piece may lie by itself.
fn with_holes_bytes(item: Item, map: DataMap, block_size: BlockSize) -> i128 {
  claim result >= 0

  piece = item.source_block_size
  pieces = max(min(item.on_disk / piece, map.all_blocks(piece)) - map.touched_blocks(piece), 0)
  data_blocks = map.touched_blocks(block_size)
  hole_blocks = map.all_blocks(block_size) - data_blocks
  reserved_blocks = min(pieces * most_blocks_touched(piece, block_size), hole_blocks)
  reserved_blocks * block_size
    + index_bytes(data_blocks + reserved_blocks, map.regions.size + pieces, block_size)
}

// Returns the most blocks at the destination that one of the source's can touch. It starts at a
// multiple of both sizes' greatest common divisor, so at least that much lies in the first.
fn most_blocks_touched(source_block_size: BlockSize, block_size: BlockSize) -> Int {
  claim result >= 1

  1 + (source_block_size - source_block_size.gcd(block_size)).ceil_div(block_size)
}
