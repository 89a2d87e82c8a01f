// How much more a file takes at the destination than at the source, and why.
import ./blocks { BlockSize }
import ./copying { Item, Method }

pub table Cause | text: Str {
  split         | "hard links split"
  filled        | "holes filled"
  full          | "counted as full"  // It's compressed at the source, or it couldn't be mapped.
  rounded       | "larger blocks"
}

// This is negative for a file that shrinks.
pub fn growth(method: Method, item: Item, block_size: BlockSize) -> i128 {
  method.data_bytes(item, block_size) - item.on_disk
}

// Rounding is only named if nothing else explains why one copy is larger.
pub fn causes(method: Method, item: Item, block_size: BlockSize) -> List<Cause> {
  :file(map) = item.kind else return []
  var found = List<Cause>()
  if not method.keeps_holes and map.written_bytes() < map.size {
    found.push(:filled)
  } else if map.written_bytes() > item.on_disk {
    found.push(:full)
  } else if i128(method.blocks(map, block_size)) * block_size > item.on_disk {
    found.push(:rounded)
  }

  if method.copies(item) > 1 { found.push(:split) }
  found
}
