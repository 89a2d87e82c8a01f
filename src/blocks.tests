fn map_of(size: ByteCount, spans: [(Int, Int)]) -> DataMap? {
  DataMap.checked(size, spans.map(((start, end)) => Region { start, end }))
}

fn touched(spans: [(Int, Int)], block_size: BlockSize) -> Int {
  (map_of(Int.max_value(), spans) else panic("bad regions")).touched_blocks(block_size)
}

test "a region is rounded out at both ends" {
  expect touched([(0, 4096)], 4096) == 1
  expect touched([(0, 4097)], 4096) == 2
  expect touched([(4095, 4097)], 4096) == 2
}

test "a block that several regions touch counts once" {
  spans = [(0, 4096), (8192, 12288), (61440, 69632)]
  expect touched(spans, 4096) == 4
  expect touched(spans, 65536) == 2
  expect touched(spans, 131072) == 1
}

test "the largest file doesn't overflow" {
  end = Int.max_value()
  expect touched([(0, 1), (end - 1, end)], 4096) == 2
  expect touched([(0, end)], 1) == end
  expect touched([(0, 1), (end - 1, end)], end) == 1
  expect DataMap.full(end).all_blocks(4096) == 1 << 51
}

test "regions that no file could have are refused" {
  expect map_of(10, [(0, 11)]) is none
  expect map_of(10, [(-1, 2)]) is none
  expect map_of(10, [(3, 3)]) is none
  expect map_of(10, [(0, 5), (4, 8)]) is none
  expect map_of(10, [(6, 8), (0, 2)]) is none
  expect map_of(10, [(0, 5), (5, 10)]) is not none
}

type SmallBlock = Int where 1 <= it <= 9

test "matches a count made byte by byte" (is_data: List<Bool>, block_size: SmallBlock) {
  var regions = List<Region>(), blocks = Set<Int>()
  for at, has_data in is_data {
    if not has_data { continue }
    blocks.add(at / block_size)
    if edit regions.last() is some(region) and region.end == at {
      region.end += 1
    } else {
      regions.push(Region { start: at, end: at + 1 })
    }
  }

  expect DataMap.checked(is_data.size, regions)?.touched_blocks(block_size) == blocks.size
}
