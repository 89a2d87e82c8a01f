// Asks Linux where a file's data is. Stet has no SEEK_DATA or SEEK_HOLE, so holes.c makes the
// calls.
import glue
import system
import unix { Metadata }
import ./blocks { DataMap, Region }

// What the walk saw of a file.
pub data Seen { device: Int, inode: Int, size: Int }

pub port Holes {
  // `below` is the file's path from `source`, or is empty for `source` itself. Fails unless it's
  // still the regular file that was seen, both before and after its regions are listed.
  data_regions(source: [u8], below: [u8], seen: Seen) readonly -> List<Region>
    fails glue.LibraryError
}

// `problem` says why the holes couldn't be mapped.
pub data Mapping { map: DataMap, problem: Text? = none }

// Whether the file takes less space than its size. cp and tar make this same test, and write out a
// file that fails it in full, even if Linux would report holes in it, as it does after fallocate.
fn looks_sparse(metadata: Metadata) -> Bool { metadata.blocks < metadata.size / 512 }

// Whether each region is a stretch of the file, and lies before the next one.
spec fn could_be_regions(regions: [Region], size: Int) -> Bool {
  every at, region in regions {
    0 <= region.start < region.end <= size and (at == 0 or regions[at - 1].end <= region.start)
  }
}

spec fn was_mapped(size: Int) -> Bool {
  any Holes.data_regions returned regions { could_be_regions(regions, size) }
}

pub fn map_file(source: Path, below: [u8], metadata: Metadata) -> Mapping {
  claim result.map.size == metadata.size

  // The system is asked once, about this file, and only if it takes less space than its size.
  claim Holes.data_regions.calls.size
    == if (metadata.blocks + 1) * 512 <= metadata.size { 1 } else { 0 }
  claim before Holes.data_regions(asked_source, asked_below, seen) {
    asked_source == system.raw_name_bytes(source.display())
      and asked_below == below
      and seen.device == metadata.device
      and seen.inode == metadata.inode
      and seen.size == metadata.size
  }

  // The map has just the regions that came back, if a file could have them. Otherwise it's full.
  claim every Holes.data_regions returned regions {
    if could_be_regions(regions, metadata.size) { result.map.regions == regions }
  }

  claim was_mapped(metadata.size) or result.map == DataMap.full(metadata.size)
  claim (result.problem is not none)
    == (Holes.data_regions called and not was_mapped(metadata.size))

  full = DataMap.full(metadata.size)
  if not looks_sparse(metadata) { return Mapping { map: full } }

  // A grants.Readable would reach C with any bytes that aren't UTF-8 still escaped.
  source_bytes = system.raw_name_bytes(source.display())
  seen = Seen { device: metadata.device, inode: metadata.inode, size: metadata.size }
  regions = Holes.data_regions(source_bytes, below, seen) catch e {
    return Mapping { map: full, problem: e.message }
  }

  match DataMap.checked(metadata.size, regions) {
    some(map) => Mapping { map }
    none => Mapping { map: full, problem: "the system gave impossible regions" }
  }
}
