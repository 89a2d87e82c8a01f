// The real system calls are tried by the scripts in test/.
import file_details
import system { FakeDisk }

type FakeHoles { regions: List<Region>? }

FakeHoles is Holes {
  fn data_regions(self, _source: [u8], _below: [u8], _seen: Seen) -> List<Region>
      fails glue.LibraryError {
    @regions else fail glue.LibraryError { message: "Invalid argument" }
  }
}

with Fs, Disk, FileInfo, FileControl = FakeDisk.new()

// Maps a file of 8,192 bytes that takes that many 512-byte blocks.
fn mapped(blocks: Int) -> Mapping {
  Fs.write_file("a", "")
  metadata = file_details.metadata("a", false) else panic("it was just written")
  map_file("a", "", Metadata { ..metadata, size: 8192, blocks })
}

const first_half = Region { start: 0, end: 4096 }

test "a sparse file gets the system's regions" with Holes = FakeHoles { regions: [first_half] } {
  mapping = mapped(8)
  expect mapping.map.regions == [first_half] and mapping.problem is none
}

test "a file that has space for all of its size is full" with Holes = FakeHoles { regions: [] } {
  expect mapped(16) == Mapping { map: DataMap.full(8192) }
}

test "a file that can't be mapped is full" with Holes = FakeHoles { regions: none } {
  expect mapped(8) == Mapping { map: DataMap.full(8192), problem: "Invalid argument" }
}

test "a file whose regions make no sense is full"
    with Holes = FakeHoles { regions: [first_half, first_half] } {
  mapping = mapped(8)
  expect mapping.map == DataMap.full(8192) and mapping.problem is not none
}
