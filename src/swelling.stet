// How much more a file takes at the destination than at the source, and why.
import ./blocks { BlockSize }
import ./copying { Item, Method }

pub table Cause | text: Str {
  split         | "hard links split"
  filled        | "holes filled"
  full          | "counted as full"  // It's compressed at the source, or it couldn't be mapped.
  rounded       | "larger blocks"
}

// This is negative for a file that shrinks.
pub fn growth(method: Method, item: Item, block_size: BlockSize) -> i128 {
  claim item.on_disk + result == method.data_bytes(item, block_size)

  // No file swells more under another method than under plain, so plain's list misses none.
  claim item.on_disk + result <= Method.plain.data_bytes(item, block_size)

  method.data_bytes(item, block_size) - item.on_disk
}

// Rounding is only named if nothing else explains why one copy is larger.
pub fn causes(method: Method, item: Item, block_size: BlockSize) -> List<Cause> {
  claim if item.on_disk >= 0 and growth(method, item, block_size) > 0 { not result.is_empty() }
  claim result.has(:split)
    == (item.kind is :file(_) and method is :plain | :sparse and item.names > 1)
  claim result.has(:filled)
    == (method is :plain | :links
      and item.kind is :file(map)
      and map.regions.sum(region => region.end - region.start) < map.size)

  :file(map) = item.kind else return []
  var found = List<Cause>()
  if not method.keeps_holes and map.written_bytes() < map.size {
    found.push(:filled)
  } else if map.written_bytes() > item.on_disk {
    found.push(:full)
  } else if i128(method.blocks(map, block_size)) * block_size > item.on_disk {
    found.push(:rounded)
  }

  if method.copies(item) > 1 { found.push(:split) }
  found
}
