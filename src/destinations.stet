// The disk that a copy would go to, and what it does with each thing that's copied.
import ./blocks { BlockSize, ByteCount }
import ./copying { Item, Method }
import ./file_systems { FileSystem }

pub type FileCount = Int where 0 <= it, "can't be negative"

pub data Destination {
  file_system: FileSystem? = none,
  has_unknown_file_system: Bool = false,  // It's a real disk, of a kind that may have any limits.
  block_size: BlockSize,
  free: ByteCount,
  max_file_size: i128? = none,   // A limit that's given in blocks can pass 64 bits.
  max_files: FileCount? = none,  // Folders and links count too, since each takes an inode.
  has_holes: Bool = true,
  has_hard_links: Bool = true,
  has_symlinks: Bool = true,
  default_acl_bytes: Size? = none,  // its folder's default access control list
}

pub fn Destination.is_fat(self) -> Bool { @file_system?.is_fat else false }

// Returns what a method amounts to here. A disk without holes fills them in, and says nothing.
pub fn Destination.effect_of(self, method: Method) -> Method {
  claim result.keeps_holes == (method.keeps_holes and @has_holes)
  claim result.keeps_links == method.keeps_links

  if @has_holes { method } else if method.keeps_links { :links } else { :plain }
}

// A disk without hard links doesn't split them, though. The copy fails as it tries to make one.
pub fn Destination.refuses_links(self, method: Method, item: Item) -> Bool {
  not @has_hard_links and method.keeps_links and item.names > 1
}

// Every method copies a symbolic link as a link.
pub fn Destination.refuses_symlink(self, item: Item) -> Bool {
  not @has_symlinks and item.kind is :symlink(_)
}

pub fn Destination.inodes_take_space(self) -> Bool {
  claim result == (@file_system is not some(:ext4 | :fat32 | :exfat))

  @file_system?.inodes_take_space else true
}

// A tmpfs takes each hard link out of its limit on files.
pub fn Destination.inodes_for(self, method: Method, item: Item) -> Int {
  if @file_system == :tmpfs { item.names } else { method.copies(item) }
}

// It's the file's length that counts, and not the space that it takes.
pub fn Destination.is_too_large(self, item: Item) -> Bool {
  item.kind is :file(map) and @max_file_size is some(limit) and map.size > limit
}
