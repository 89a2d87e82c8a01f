// The disk that a copy would go to, and what it does with each thing that's copied.
import system { FileKind }
import ./attributes { Attribute }
import ./blocks { BlockSize, ByteCount }
import ./copying { Item, Method }
import ./file_systems { FileSystem }
import ./overhead

pub type FileCount = Int where 0 <= it, "can't be negative"

pub data Destination {
  file_system: FileSystem? = none,
  has_unknown_file_system: Bool = false,  // It's a real disk, of a kind that may have any limits.
  block_size: BlockSize,
  free: ByteCount,
  max_file_size: i128? = none,   // A limit that's given in blocks can pass 64 bits.
  max_files: FileCount? = none,  // Folders and links count too, since each takes an inode.
  has_holes: Bool = true,
  has_hard_links: Bool = true,
  has_symlinks: Bool = true,
  default_acl_bytes: Size? = none,  // its folder's default access control list
}

pub fn Destination.is_fat(self) -> Bool { @file_system?.is_fat else false }

// Returns what a method amounts to here. A disk without holes fills them in, and says nothing.
pub fn Destination.effect_of(self, method: Method) -> Method {
  claim result.keeps_holes == (method.keeps_holes and @has_holes)
  claim result.keeps_links == method.keeps_links

  if @has_holes { method } else if method.keeps_links { :links } else { :plain }
}

// A disk without hard links doesn't split them, though. The copy fails as it tries to make one.
pub fn Destination.refuses_links(self, method: Method, item: Item) -> Bool {
  not @has_hard_links and method.keeps_links and item.names > 1
}

// Every method copies a symbolic link as a link.
pub fn Destination.refuses_symlink(self, item: Item) -> Bool {
  not @has_symlinks and item.kind is :symlink(_)
}

// Returns the attributes that something gets by being made here. A folder has the default list
// twice: as its own, and to hand down.
pub fn Destination.inherited(self, kind: FileKind) -> List<Attribute> {
  value_bytes = @default_acl_bytes else return []
  own = Attribute { name: "system.posix_acl_access".bytes, value_bytes }
  match kind {
    :link => []
    :folder => [own, Attribute { name: "system.posix_acl_default".bytes, value_bytes }]
    else => [own]
  }
}

fn Destination.inherited_by(self, item: Item) -> List<Attribute> {
  @inherited(match item.kind {
    :folder => :folder
    :symlink(_) => :link
    :file(_) | :special => :file
  })
}

pub fn Destination.high_overhead(self, method: Method, item: Item) -> i128 {
  spec counts_inodes = @file_system is not some(:ext4 | :fat32 | :exfat)
  claim result == overhead.high(method, item, @block_size, counts_inodes, @inherited_by(item))
  claim result >= attribute_values_there(item, self)

  inodes_take_space = @file_system?.inodes_take_space else true
  overhead.high(method, item, @block_size, inodes_take_space, @inherited_by(item))
}

// A tmpfs takes each hard link, and the attributes, out of its limit on files.
pub const tmpfs_bytes_per_file = 1024
const tmpfs_bytes_per_attribute = 40  // beyond its name and value

pub fn Destination.inodes_for(self, method: Method, item: Item) -> Int {
  if @file_system == :tmpfs { item.names } else { method.copies(item) }
}

// Returns the bytes of the item's attributes that count toward the limit on files.
pub fn Destination.charged_bytes(self, method: Method, item: Item) -> i128 {
  claim result >= 0
  claim if @file_system == :tmpfs {
    result == method.copies(item) * item.attributes.sum(it => it.name.size + it.value_bytes + 40)
  }

  if @file_system != :tmpfs { return 0 }
  one_copy = item.attributes.sum(attribute => {
    i128(attribute.name.size) + attribute.value_bytes + tmpfs_bytes_per_attribute
  })

  one_copy * method.copies(item)
}

// It's the file's length that counts, and not the space that it takes.
pub fn Destination.is_too_large(self, item: Item) -> Bool {
  item.kind is :file(map) and @max_file_size is some(limit) and map.size > limit
}

// The values of one copy's own attributes, and of the lists that it inherits.
pub spec fn attribute_values_there(item: Item, destination: Destination) -> Int {
  list_bytes = destination.default_acl_bytes else 0
  overhead.value_bytes(item.attributes) + match item.kind {
    :symlink(_) => 0
    :folder => 2 * list_bytes
    else => list_bytes
  }
}
