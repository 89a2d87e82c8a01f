// The ways to copy a tree, and the space that each one takes for a file's data.
import ./attributes { Attribute }
import ./blocks { BlockSize, ByteCount, DataMap }
import ./ranking { Listed }

pub table Method | keeps_holes: Bool | keeps_links: Bool | example: Str {
  plain          | false             | false             | "rsync -a"
  links          | false             | true              | "rsync -aH"
  sparse         | true              | false             | "cp -r"
  archive        | true              | true              | "cp -a"
}

// A symbolic link holds the size of its target's path. Pipes, sockets and devices are special.
pub type Kind = file(DataMap) | folder | symlink(ByteCount) | special

pub type NameCount = Size where 1 <= it

pub type Identity = (Int, Int)  // a device and an inode number

// One thing in the source tree, however many hard links lead to it.
pub data Item {
  path: Text,          // the first of its names
  identity: Identity,  // so that the --to folder is known under any path
  kind: Kind,
  on_disk: i128,                        // the space that it takes at the source
  source_block_size: BlockSize = 4096,  // the smallest piece that that space comes in
  names: NameCount = 1,                 // its names inside the tree
  source_names: Size = 0,               // how many of those are sources themselves
  source_name_bytes: ByteCount = 0,     // their total length, without their folders
  name_bytes: ByteCount,                // the same for the rest
  attributes: List<Attribute> = [],
} where source_names <= names

pub Item is Listed {
  fn path_bytes(self) -> [u8] { @path.bytes }
}

// Returns the number of separate files that the item becomes.
pub fn Method.copies(self, item: Item) -> Int {
  claim result == if self is :links | :archive { 1 } else { item.names }

  if @keeps_links { 1 } else { item.names }
}

// Returns the number of blocks in one copy of a file.
pub fn Method.blocks(self, map: DataMap, block_size: BlockSize) -> Int {
  if @keeps_holes { map.touched_blocks(block_size) } else { map.all_blocks(block_size) }
}

// Returns the space that the item's data takes at the destination.
pub fn Method.data_bytes(self, item: Item, block_size: BlockSize) -> i128 {
  claim if item.kind is :file(map) {
    result
      == block_size * match self {
        :plain => map.all_blocks(block_size) * item.names
        :links => map.all_blocks(block_size)
        :sparse => map.touched_blocks(block_size) * item.names
        :archive => map.touched_blocks(block_size)
      }
  } else {
    result == 0
  }

  // No method is given less room than the data itself.
  claim if item.kind is :file(map) {
    result >= map.regions.sum(region => region.end - region.start)
  }

  :file(map) = item.kind else return 0
  i128(@blocks(map, block_size)) * block_size * @copies(item)
}

// A file that's taken to have no holes gets room for its whole size, whatever the method.
pub proof fn full_files_get_full_room(
  method: Method,
  item: Item,
  size: ByteCount,
  block_size: BlockSize,
) {
  require item.kind is :file(map) and map == DataMap.full(size)
  claim method.data_bytes(item, block_size) >= size * method.copies(item)
}

// Another source may hold more names for a file. That never lowers its data.
pub proof fn more_names_never_lower_data(method: Method, a: Item, b: Item, block_size: BlockSize) {
  require a.kind == b.kind, a.names <= b.names
  claim method.data_bytes(a, block_size) <= method.data_bytes(b, block_size)
}
