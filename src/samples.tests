// Items and fakes for the tests to share.
import glue
import ./attributes { Attribute, Attributes }
import ./blocks { ByteCount, DataMap, Region }
import ./copying { Item, Kind, NameCount }
import ./disks { Disks, Figures }

// A file that takes exactly the space of its data at the source.
pub fn sparse_file(path: Str, size: ByteCount, spans: [(Int, Int)], names: NameCount = 1) -> Item {
  regions = spans.map(((start, end)) => Region { start, end })
  Item {
    path,
    identity: (0, 0),
    kind: :file(DataMap.checked(size, regions) else panic("bad regions")),
    on_disk: spans.sum(((start, end)) => end - start),
    names,
    name_bytes: path.size * names,
  }
}

pub fn full_file(path: Str, size: ByteCount, names: NameCount = 1) -> Item {
  if size == 0 {
    sparse_file(path, 0, [], names)
  } else {
    sparse_file(path, size, [(0, size)], names)
  }
}

pub fn other_item(path: Str, kind: Kind) -> Item {
  Item { path, identity: (0, 0), kind, on_disk: 0, name_bytes: path.size }
}

pub fn attribute(name: Str, value_bytes: Size) -> Attribute {
  Attribute { name: copy name.bytes, value_bytes }
}

// attributes.c can't see a fake disk. These go by the path from the source.
pub shared type FakeAttributes {
  pub by_path: Map<Text, List<Attribute>> = Map(),
  pub denied: List<Text> = [],
}

pub FakeAttributes is Attributes {
  fn list(self, _source: [u8], below: [u8]) -> List<Attribute> fails glue.LibraryError {
    path = below.utf8_lossy()
    if @denied.has(path) { fail glue.LibraryError { message: "Permission denied" } }
    @by_path.get(path) else []
  }
}

// Nor can disks.c.
pub shared type FakeDisks { pub by_folder: Map<Text, Figures> = Map() }

pub FakeDisks is Disks {
  fn figures(self, folder: [u8]) -> Figures fails glue.LibraryError {
    @by_folder.get(folder.utf8_lossy())
      else fail glue.LibraryError { message: "No such file or directory" }
  }
}

pub const figures_of_stick = Figures {
  device: 2065,
  inode: 1,
  block_size: 16384,
  available_blocks: 1000,
  inodes: 0,
  free_inodes: 0,
  is_read_only: false,
  mount: 1,
}

pub const mounts = """
  10 99 8:1 / / rw,relatime shared:1 master:2 - ext4 /dev/sda1 rw
  1 10 8:17 / /media/my\\040-\\040ext4 rw - vfat /dev/sdb1 rw
  2 1 8:33 / /media/my\\040-\\040ext4 rw - exfat /dev/sdc1 rw
  3 10 8:49 / /srv rw - xfs /dev/sdd1 rw
  4 10 0:40 /@home /home rw - btrfs /dev/sde1 rw
  5 10 0:41 / /run rw - tmpfs - rw
  6 10 8:2 / /boot rw - ext3 /dev/sda2 rw
  7 10 0:42 / /net rw - nfs4 server:/ rw
  8 10 0:43 / /image rw - fuse.ext4 ext4 rw
  9 10 0:44 / /dev rw - devtmpfs tmpfs rw

  """
