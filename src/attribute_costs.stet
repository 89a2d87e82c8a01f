// What extended attributes cost at the destination: the space that they take, whether ext4 can
// store them, and how much of a tmpfs's limit on files they use up.
import system { FileKind }
import ./attributes { Attribute }
import ./blocks { BlockSize }
import ./copying { Item, Method }
import ./destinations { Destination }
import ./inodes { index_bytes, inode_bytes }

// How ext4 stores them, with its usual inodes of 256 bytes.
const room_in_inode = 88
const entry_header_bytes = 16
const block_header_bytes = 36     // with the mark that ends the entries
const largest_block_bytes = 4096  // A larger block is usually a cluster, which holds no more.

const tmpfs_bytes_per_file = 1024
const tmpfs_bytes_per_attribute = 40  // beyond its name and value

spec fn value_bytes(attributes: [Attribute]) -> Int {
  attributes.sum(attribute => attribute.value_bytes)
}

// The values of one copy's own attributes, and of the lists that it inherits.
pub spec fn value_bytes_there(item: Item, destination: Destination) -> Int {
  list_bytes = destination.default_acl_bytes else 0
  value_bytes(item.attributes) + match item.kind {
    :symlink(_) => 0
    :folder => 2 * list_bytes
    else => list_bytes
  }
}

// With its name, an access list's entry takes 32 bytes, and a default list's 36.
pub spec fn packed_bytes_there(own_packed: Int, kind: FileKind, destination: Destination) -> Int {
  list_bytes = destination.default_acl_bytes else return own_packed
  own_packed
    + (if kind == :link { 0 } else { 32 + list_bytes.round_up(4) })
    + (if kind == :folder { 36 + list_bytes.round_up(4) } else { 0 })
}

// Returns the attributes that something gets by being made at the destination. A folder has the
// default list twice: as its own, and to hand down.
fn inherited(destination: Destination, is_link: Bool, is_folder: Bool) -> List<Attribute> {
  list_bytes = destination.default_acl_bytes else return []
  if is_link { return [] }

  own = Attribute { name: "system.posix_acl_access".bytes, value_bytes: list_bytes }
  if not is_folder { return [own] }
  [own, Attribute { name: "system.posix_acl_default".bytes, value_bytes: list_bytes }]
}

// Returns the size of the attributes' entries and values, as ext4 packs them.
pub fn packed_bytes(attributes: [Attribute]) -> i128 {
  attributes.sum(attribute => entry_bytes(attribute) + attribute.value_bytes.round_up(4))
}

// ext4 stores a name's namespace, such as "user.", as a number in the entry.
fn entry_bytes(attribute: Attribute) -> i128 {
  entry_header_bytes + (attribute.name.cut('.').1 else attribute.name).size.round_up(4)
}

// Whether attributes of that packed size fit neither in an ext4 inode nor in its one block for
// them.
fn passes_one_block(packed: i128, block_size: BlockSize) -> Bool {
  packed > room_in_inode and packed > min(block_size, largest_block_bytes) - block_header_bytes
}

// Whether the destination can't store a copy's attributes, with the lists that it inherits.
pub fn are_too_large(own_packed: i128, kind: FileKind, destination: Destination) -> Bool {
  destination.file_system == :ext4
    and passes_one_block(
      packed_with_inherited(own_packed, kind, destination),
      destination.block_size,
    )
}

fn packed_with_inherited(own_packed: i128, kind: FileKind, destination: Destination) -> i128 {
  claim result == packed_bytes_there(own_packed, kind, destination)

  lists = inherited(destination, is_link: kind == :link, is_folder: kind == :folder)
  own_packed + packed_bytes(lists)
}

// Returns the space that one copy's attributes take outside its inode, with the lists that it
// inherits. Any method may be told to keep them.
pub fn bytes_outside_inode(item: Item, destination: Destination) -> i128 {
  claim result >= 0 and result + room_in_inode >= value_bytes_there(item, destination)

  lists = inherited(destination, is_link: item.kind is :symlink(_), is_folder: item.kind is :folder)
  bytes_in_blocks(item.attributes + lists, destination.block_size)
}

fn bytes_in_blocks(attributes: [Attribute], block_size: BlockSize) -> i128 {
  claim result >= 0 and result + room_in_inode >= value_bytes(attributes)

  packed = packed_bytes(attributes)
  if packed <= room_in_inode { return 0 }
  if not passes_one_block(packed, block_size) { return block_size }

  // Past one block, a disk may keep each value as a file of its own, as ext4 does with ea_inode.
  entries = attributes.sum(attribute => entry_bytes(attribute))
  blocks_for(block_header_bytes + entries, block_size) * block_size
    + attributes.sum(attribute => value_file_bytes(attribute, block_size))
}

fn value_file_bytes(attribute: Attribute, block_size: BlockSize) -> i128 {
  blocks = blocks_for(attribute.value_bytes, block_size)
  inode_bytes + blocks * block_size + index_bytes(blocks, 1, block_size)
}

fn blocks_for(bytes: i128, block_size: BlockSize) -> i128 { (bytes + block_size - 1) / block_size }

// A tmpfs takes the copied attributes out of its limit on files. No other disk does.
pub fn bytes_toward_file_limit(method: Method, item: Item, destination: Destination) -> i128 {
  claim result >= 0
  claim if destination.file_system == :tmpfs {
    result == method.copies(item) * item.attributes.sum(it => it.name.size + it.value_bytes + 40)
  }

  if destination.file_system != :tmpfs { return 0 }
  one_copy = item.attributes.sum(attribute => {
    i128(attribute.name.size) + attribute.value_bytes + tmpfs_bytes_per_attribute
  })

  one_copy * method.copies(item)
}

// Returns the number of files that a whole copy's total of those bytes stands for.
pub fn as_files(total_bytes: i128) -> i128 {
  (total_bytes + tmpfs_bytes_per_file - 1) / tmpfs_bytes_per_file
}
