// Asks Linux where a file's data is. Stet has no SEEK_DATA or SEEK_HOLE, so holes.c makes the
// calls.
import glue
import system
import unix { Metadata }
import ./blocks { DataMap, Region }

pub port Holes {
  // `below` is the file's path from `source`, or is empty for `source` itself. Fails unless it's
  // still the regular file with that inode and size.
  data_regions(source: [u8], below: [u8], inode: Int, size: Int) readonly -> List<Region>
    fails glue.LibraryError
}

// `problem` says why the holes couldn't be mapped.
pub data Mapping { map: DataMap, problem: Text? = none }

// Whether the file takes less space than its size. cp and tar make this same test, and write out a
// file that fails it in full, even if Linux would report holes in it, as it does after fallocate.
fn looks_sparse(metadata: Metadata) -> Bool { metadata.blocks < metadata.size / 512 }

pub fn map_file(source: Path, below: [u8], metadata: Metadata) -> Mapping {
  claim result.map.size == metadata.size

  // A file is counted as full unless its holes were mapped.
  claim result.map == DataMap.full(metadata.size) or Holes.data_regions returned _
  claim if result.problem is not none { result.map == DataMap.full(metadata.size) }

  full = DataMap.full(metadata.size)
  if not looks_sparse(metadata) { return Mapping { map: full } }

  // A grants.Readable would reach C with any bytes that aren't UTF-8 still escaped.
  source_bytes = system.raw_name_bytes(source.display())
  regions = Holes.data_regions(source_bytes, below, metadata.inode, metadata.size) catch e {
    return Mapping { map: full, problem: e.message }
  }

  match DataMap.checked(metadata.size, regions) {
    some(map) => Mapping { map }
    none => Mapping { map: full, problem: "the system gave impossible regions" }
  }
}
