// Items and fakes for the tests to share.
import glue
import ./attributes { Attribute, Attributes }
import ./blocks { ByteCount, DataMap, Region }
import ./copying { Item, Kind, NameCount }

// A file that takes exactly the space of its data at the source.
pub fn sparse_file(path: Str, size: ByteCount, spans: [(Int, Int)], names: NameCount = 1) -> Item {
  regions = spans.map(((start, end)) => Region { start, end })
  Item {
    path,
    kind: :file(DataMap.checked(size, regions) else panic("bad regions")),
    on_disk: spans.sum(((start, end)) => end - start),
    names,
    name_bytes: path.size * names,
  }
}

pub fn full_file(path: Str, size: ByteCount, names: NameCount = 1) -> Item {
  if size == 0 {
    sparse_file(path, 0, [], names)
  } else {
    sparse_file(path, size, [(0, size)], names)
  }
}

pub fn other_item(path: Str, kind: Kind) -> Item {
  Item { path, kind, on_disk: 0, name_bytes: path.size }
}

pub fn attribute(name: Str, value_bytes: Size) -> Attribute {
  Attribute { name: copy name.bytes, value_bytes }
}

// attributes.c can't see a fake disk. These go by the path from the source.
pub shared type FakeAttributes {
  pub by_path: Map<Text, List<Attribute>> = Map(),
  pub denied: List<Text> = [],
}

pub FakeAttributes is Attributes {
  fn list(self, _source: [u8], below: [u8]) -> List<Attribute> fails glue.LibraryError {
    path = below.utf8_lossy()
    if @denied.has(path) { fail glue.LibraryError { message: "Permission denied" } }
    @by_path.get(path) else []
  }
}
