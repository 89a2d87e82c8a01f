// Estimates the space that a copy takes beyond its data. That depends on the kind of file system,
// which the user doesn't give, so it's a range from a lean one to a wasteful one.
import ./blocks { BlockSize, DataMap }
import ./copying { Item, Method }

const lean_entry_bytes = 8  // ext4's folder entry, without the name
const wasteful_entry_bytes = 128  // an entry in a half-empty index
const wasteful_bytes_per_name_byte = 4  // UTF-16, in a half-empty index
const inode_bytes = 1024  // NTFS's file record. ext4 sets its inodes aside beforehand.
const bytes_per_block = 8  // a pointer or a checksum
const bytes_per_extent = 64
const extents_in_inode = 4  // Past this, ext4 gives the list of extents a block of its own.

// Returns what even a lean file system has to store: the names, and the targets of symbolic links.
pub fn low(method: Method, item: Item) -> i128 {
  claim result >= 0

  target_bytes = if item.kind is :symlink(size) { size } else { 0 }
  i128(item.names) * lean_entry_bytes + item.name_bytes + i128(target_bytes) * method.copies(item)
}

// Returns what a wasteful file system takes.
pub fn high(method: Method, item: Item, block_size: BlockSize) -> i128 {
  claim result >= low(method, item)

  entries =
    i128(item.names) * wasteful_entry_bytes + i128(item.name_bytes) * wasteful_bytes_per_name_byte
  extra: i128 = match item.kind {
    :file(map) => index_bytes(method, map, block_size) + reserved_bytes(method, map, item.on_disk)
    :folder => block_size
    :symlink(size) => i128(size.ceil_div(block_size)) * block_size
    :special => 0
  }

  entries + (inode_bytes + extra) * method.copies(item)
}

// Returns the space for recording where one copy's blocks are.
fn index_bytes(method: Method, map: DataMap, block_size: BlockSize) -> i128 {
  claim result >= 0

  extents = if method.keeps_holes { map.regions.size } else { min(map.size, 1) }
  i128(method.blocks(map, block_size)) * bytes_per_block
    + extents * bytes_per_extent
    + if extents > extents_in_inode { block_size } else { 0 }
}

// Returns the space that the source has reserved for a file's holes, as by fallocate. Linux reports
// it as data once it has been read, so even a copy that keeps holes may write it out.
fn reserved_bytes(method: Method, map: DataMap, on_disk: i128) -> i128 {
  claim result >= 0

  if not method.keeps_holes { return 0 }
  max(min(on_disk, map.size) - map.written_bytes(), 0)
}
