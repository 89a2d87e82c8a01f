// The file systems that the program knows, and what each can hold.
import ./blocks { BlockSize }

// A FAT has no holes, links or special files, and is strict about names. Inodes take no free space
// if they're set aside beforehand, or are part of a folder's entries.
pub table FileSystem | usual_block_size: BlockSize | is_fat: Bool | inodes_take_space: Bool {
  ext4               | 4096                        | false        | false
  xfs                | 4096                        | false        | true
  btrfs              | 4096                        | false        | true
  tmpfs              | 4096                        | false        | true
  fat32              | 32768                       | true         | false
  exfat              | 131072                      | true         | false
}

pub fn FileSystem.of_mount_type(mount_type: Str) -> FileSystem? {
  match mount_type {
    "ext4" => :ext4
    "xfs" => :xfs
    "btrfs" => :btrfs
    "tmpfs" => :tmpfs
    "vfat" => :fat32
    "exfat" => :exfat
    else => none
  }
}

const most_in_32_bits: i128 = 4_294_967_295

pub fn FileSystem.max_file_size(self, block_size: BlockSize) -> i128? {
  match self {
    :ext4 => most_in_32_bits * block_size
    :fat32 => most_in_32_bits
    :xfs | :btrfs | :tmpfs | :exfat => none
  }
}
