// Where a file's data lies, and how many of a destination's blocks it touches.

pub type ByteCount = Int where 0 <= it
pub type BlockSize = Int where 1 <= it, "must be at least one byte"

// The bytes of a file from `start` up to, but not including, `end`.
pub data Region { start: Int, end: Int }

// A file's size and the regions that hold its data. The rest of the file is holes.
pub type DataMap { pub readonly size: ByteCount, pub readonly regions: List<Region> }
  claim is_well_formed(@size, @regions)

// Whether the regions are in order, don't overlap, aren't empty and lie inside the file.
fn is_well_formed(size: Int, regions: [Region]) -> Bool {
  regions.all(region => 0 <= region.start < region.end <= size)
    and every i in 1..regions.size { regions[i - 1].end <= regions[i].start }
}

// Returns none if no file of that size could have those regions.
pub fn DataMap.checked(size: ByteCount, take regions: List<Region>) -> DataMap? {
  claim (result is not none) == is_well_formed(size, old regions)
  claim if result is some(map) { map.size == size and map.regions == old regions }

  if is_well_formed(size, regions) { DataMap { size, regions } } else { none }
}

// Returns the map of a file that has no holes.
pub fn DataMap.full(size: ByteCount) -> DataMap {
  claim result.size == size
  claim result.touched_blocks(1) == size

  DataMap { size, regions: if size == 0 { [] } else { [Region { start: 0, end: size }] } }
}

// Returns the number of bytes that aren't in holes.
pub fn DataMap.written_bytes(self) -> Int { @regions.sum(region => region.end - region.start) }

// Whether some byte of a region lies in the block with that number.
spec fn holds_data(regions: [Region], block_size: Int, block: Int) -> Bool {
  any region in regions {
    region.start < (block + 1) * block_size and block * block_size < region.end
  }
}

// Returns the number of blocks that the file takes if its holes are filled in.
pub fn DataMap.all_blocks(self, block_size: BlockSize) -> Int {
  claim (result - 1) * block_size < @size <= result * block_size

  @size.ceil_div(block_size)
}

// Returns the number of blocks that the file takes if its holes are kept.
pub fn DataMap.touched_blocks(self, block_size: BlockSize) -> Int {
  // Each block that holds data counts, and counts once.
  claim result == data_blocks_below(@regions, block_size, @all_blocks(block_size))
  claim 0 <= result <= @all_blocks(block_size)

  // Rounding never loses a byte.
  claim result * block_size >= @regions.sum(region => region.end - region.start)

  var count = 0, counted_to = 0
  for at, region in @regions {
    invariant counted_to == if at == 0 { 0 } else { @regions[at - 1].end.ceil_div(block_size) }
    invariant 0 <= count <= counted_to
    invariant count == data_blocks_below(@regions, block_size, counted_to)
    invariant every i in 0..at { @regions[i].end <= counted_to * block_size }
    invariant @regions[..at].sum(each => each.end - each.start)
      <= (count - counted_to) * block_size + if at == 0 { 0 } else { @regions[at - 1].end }

    first = max(region.start / block_size, counted_to)
    end = region.end.ceil_div(block_size)
    proof count_holes(@regions, block_size, counted_to, first)
    proof count_data(@regions, block_size, at, first, end)
    count += end - first
    counted_to = end
  }

  proof count_holes(@regions, block_size, counted_to, @all_blocks(block_size))
  count
}

spec fn data_blocks_below(regions: [Region], block_size: Int, limit: Int) -> Int {
  range_list(0, limit).count(block => holds_data(regions, block_size, block))
}

// The blocks in a hole add nothing to the count.
proof fn count_holes(regions: [Region], block_size: Int, from: Int, to: Int) {
  require block_size >= 1, 0 <= from <= to
  require from == to or every region in regions {
    region.end <= from * block_size or to * block_size <= region.start
  }

  claim data_blocks_below(regions, block_size, to) == data_blocks_below(regions, block_size, from)
  decreases to - from

  if from < to { count_holes(regions, block_size, from, to - 1) }
}

// Each block that one region touches adds one to the count.
proof fn count_data(regions: [Region], block_size: Int, at: Int, from: Int, to: Int) {
  require block_size >= 1, 0 <= from <= to, 0 <= at < regions.size
  require regions[at].start < (from + 1) * block_size, (to - 1) * block_size < regions[at].end
  claim data_blocks_below(regions, block_size, to)
    == data_blocks_below(regions, block_size, from) + to - from
  decreases to - from

  if from < to { count_data(regions, block_size, at, from, to - 1) }
}
