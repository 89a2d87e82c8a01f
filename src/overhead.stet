// Estimates the space that a copy takes beyond its data. That depends on the file system and on how
// it was made, so it's a range from a lean one to a wasteful one.
import ./attributes { Attribute }
import ./blocks { BlockSize, DataMap }
import ./copying { Item, Method }

const lean_entry_bytes = 8  // ext4's folder entry, without the name
const target_bytes_in_inode = 59  // ext4 keeps a symbolic link's target there if it's this short.
const wasteful_entry_bytes = 128  // an entry in a half-empty index
const wasteful_bytes_per_name_byte = 4  // UTF-16, in a half-empty index
const inode_bytes = 1024  // NTFS's file record. ext4 sets its inodes aside beforehand.
const bytes_per_block = 8  // a pointer or a checksum
const bytes_per_extent = 64
const extents_in_inode = 4  // Past this, ext4 gives the list of extents a block of its own.

// How ext4 stores extended attributes, with its usual inodes of 256 bytes.
const attribute_bytes_in_inode = 88
const attribute_entry_bytes = 16  // without the name
const attribute_block_header_bytes = 36  // with the mark that ends the entries
const attribute_block_bytes = 4096  // A larger block is usually a cluster, which holds no more.

// Returns the free space that even a lean file system takes, for names and symbolic links' targets.
pub fn low(method: Method, item: Item) -> i128 {
  claim result >= 0

  // A source's entry goes in a folder that's already there, and may have room.
  entries = i128(item.names - item.source_names) * lean_entry_bytes + item.name_bytes
  target_bytes = if item.kind is :symlink(size) and size > target_bytes_in_inode { size } else { 0 }
  entries + i128(target_bytes) * method.copies(item)
}

pub spec fn value_bytes(attributes: [Attribute]) -> Int {
  attributes.sum(attribute => attribute.value_bytes)
}

// Returns what a wasteful file system takes. Each copy has the `inherited` attributes as well as
// its own.
pub fn high(
  method: Method,
  item: Item,
  block_size: BlockSize,
  inodes_take_space: Bool = true,
  inherited: [Attribute] = [],
) -> i128 {
  claim result >= low(method, item)

  // Each copy has room for the values of its attributes.
  claim result
    >= low(method, item)
      + method.copies(item) * (value_bytes(item.attributes) + value_bytes(inherited))

  name_bytes = i128(item.name_bytes) + item.source_name_bytes
  entries = i128(item.names) * wasteful_entry_bytes + name_bytes * wasteful_bytes_per_name_byte
  extra: i128 = match item.kind {
    :file(map) if method.keeps_holes => with_holes_bytes(item, map, block_size)
    :file(map) => index_bytes(map.all_blocks(block_size), min(map.size, 1), block_size)
    :folder => block_size
    :symlink(size) => i128(size.ceil_div(block_size)) * block_size
    :special => 0
  }

  own_inode = if inodes_take_space { inode_bytes } else { 0 }
  attributes = attribute_bytes(item.attributes + inherited, block_size)
  prove attributes + attribute_bytes_in_inode
    >= value_bytes(item.attributes) + value_bytes(inherited)
  prove extra >= 0
  entries + (own_inode + extra + attributes) * method.copies(item)
}

// A source's name adds to the high overhead as any other name does, and nothing to the low.
pub proof fn source_names_only_add_to_high(
  method: Method,
  item: Item,
  name_size: Size,
  block_size: BlockSize,
  inodes_take_space: Bool,
  inherited: [Attribute],
) {
  require item.source_names < item.names, name_size <= item.name_bytes
  require item.source_name_bytes + name_size <= Int.max_value()

  spec as_source = Item {
    ..item,
    source_names: item.source_names + 1,
    source_name_bytes: item.source_name_bytes + name_size,
    name_bytes: item.name_bytes - name_size,
  }

  claim low(method, as_source) == low(method, item) - (8 + name_size)
  claim if item.names == 1 and item.name_bytes == name_size and item.kind is not :symlink(_) {
    low(method, as_source) == 0
  }

  claim high(method, as_source, block_size, inodes_take_space, inherited)
    == high(method, item, block_size, inodes_take_space, inherited)
}

// Returns the space that one copy's attributes take outside its inode. Any method may be told to
// keep them.
fn attribute_bytes(attributes: [Attribute], block_size: BlockSize) -> i128 {
  claim result >= 0 and result + attribute_bytes_in_inode >= value_bytes(attributes)

  packed = packed_bytes(attributes)
  if packed <= attribute_bytes_in_inode { return 0 }
  if not passes_one_block(packed, block_size) { return block_size }

  // Past one block, a disk may keep each value as a file of its own, as ext4 does with ea_inode.
  entries = attributes.sum(attribute => entry_bytes(attribute))
  blocks_for(attribute_block_header_bytes + entries, block_size) * block_size
    + attributes.sum(attribute => value_file_bytes(attribute, block_size))
}

// Returns the size of the attributes' entries and values, as ext4 packs them.
pub fn packed_bytes(attributes: [Attribute]) -> i128 {
  attributes.sum(attribute => entry_bytes(attribute) + attribute.value_bytes.round_up(4))
}

// Whether attributes of that packed size fit neither in an ext4 inode nor in its one block for
// them.
pub fn passes_one_block(packed: i128, block_size: BlockSize) -> Bool {
  packed > attribute_bytes_in_inode
    and packed > min(block_size, attribute_block_bytes) - attribute_block_header_bytes
}

// ext4 stores a name's namespace, such as "user.", as a number in the entry.
fn entry_bytes(attribute: Attribute) -> i128 {
  attribute_entry_bytes + (attribute.name.cut('.').1 else attribute.name).size.round_up(4)
}

fn value_file_bytes(attribute: Attribute, block_size: BlockSize) -> i128 {
  blocks = blocks_for(attribute.value_bytes, block_size)
  inode_bytes + blocks * block_size + index_bytes(blocks, 1, block_size)
}

fn blocks_for(bytes: i128, block_size: BlockSize) -> i128 { (bytes + block_size - 1) / block_size }

// Returns the space for recording where one copy's blocks are.
fn index_bytes(blocks: i128, extents: i128, block_size: BlockSize) -> i128 {
  claim if blocks >= 0 and extents >= 0 { result >= 0 }

  blocks * bytes_per_block
    + extents * bytes_per_extent
    + if extents > extents_in_inode { block_size } else { 0 }
}

// Returns the most that one copy takes beyond its data, if its holes are kept. The source may have
// reserved space in them, as by fallocate. Linux reports that as data once it has been read, so the
// copy may write it out. It doesn't say where that space is, so each piece may lie by itself.
fn with_holes_bytes(item: Item, map: DataMap, block_size: BlockSize) -> i128 {
  claim result >= 0

  piece = item.source_block_size
  pieces = max(min(item.on_disk / piece, map.all_blocks(piece)) - map.touched_blocks(piece), 0)
  data_blocks = map.touched_blocks(block_size)
  hole_blocks = map.all_blocks(block_size) - data_blocks
  reserved_blocks = min(pieces * most_blocks_touched(piece, block_size), hole_blocks)
  reserved_blocks * block_size
    + index_bytes(data_blocks + reserved_blocks, map.regions.size + pieces, block_size)
}

// Returns the most blocks at the destination that one of the source's can touch. It starts at a
// multiple of both sizes' greatest common divisor, so at least that much lies in the first.
fn most_blocks_touched(source_block_size: BlockSize, block_size: BlockSize) -> Int {
  claim result >= 1

  1 + (source_block_size - source_block_size.gcd(block_size)).ceil_div(block_size)
}
