// What a wasteful file system takes to keep track of one file.
import ./blocks { BlockSize }

pub const inode_bytes = 1024  // NTFS's file record. ext4 sets its inodes aside beforehand.
const bytes_per_block = 8     // a pointer or a checksum
const bytes_per_extent = 64
const extents_in_inode = 4  // Past this, ext4 gives the list of extents a block of its own.

// Returns the space for recording where one copy's blocks are.
pub fn index_bytes(blocks: i128, extents: i128, block_size: BlockSize) -> i128 {
  claim if blocks >= 0 and extents >= 0 { result >= 0 }

  blocks * bytes_per_block
    + extents * bytes_per_extent
    + if extents > extents_in_inode { block_size } else { 0 }
}
