// Asks Linux about the disk that holds a folder. Stet can't give a disk's block size, or say that
// it's mounted read-only, so disks.c makes the calls.
import glue
import io
import system
import ./blocks { BlockSize, ByteCount }
import ./copying { Identity }
import ./destinations { FileCount }
import ./file_systems { FileSystem }

// What Linux says of a folder and its disk. It gives the mount's id from 5.8 on.
pub data Figures {
  device: Int,
  inode: Int,
  block_size: u64,
  available_blocks: u64,  // This leaves out those that are kept for root.
  inodes: u64,
  free_inodes: u64,
  is_read_only: Bool,
  write_denial: Text? = none,  // why this user may not make files in the folder
  mount: u64?,
  default_acl_bytes: Size? = none,  // the folder's default access control list, if it has one
}

pub port Disks {
  // Follows links, and fails unless they lead to a folder.
  figures(folder: [u8]) readonly -> Figures fails glue.LibraryError
}

// Whatever is none isn't known, or isn't there.
pub data Disk {
  folder_identity: Identity,
  file_system: FileSystem?,
  free: ByteCount,
  block_size: BlockSize?,
  max_files: FileCount?,
  default_acl_bytes: Size? = none,
}

pub data Unusable { folder: Text, problem: Text }

pub fn examine(folder: Path) -> Disk {
  claim before Disks.figures(asked) { asked == system.raw_name_bytes(folder.display()) }
  claim succeeds
    == any Disks.figures(_) returned found { not found.is_read_only and found.write_denial is none }
  claim if succeeds {
    every Disks.figures(_) returned found {
      result.free == min(found.available_blocks * found.block_size, Int.max_value())
        and result.default_acl_bytes == found.default_acl_bytes
    }
  }

  figures = Disks.figures(system.raw_name_bytes(folder.display())) catch e {
    fail Unusable { folder: folder.display(), problem: e.message }
  }

  if figures.is_read_only {
    fail Unusable { folder: folder.display(), problem: "it's mounted read-only" }
  }

  if figures.write_denial is some(why) {
    fail Unusable { folder: folder.display(), problem: "can't make files in it: {why}" }
  }

  Disk {
    folder_identity: (figures.device, figures.inode),
    file_system: if figures.mount is some(mount) { mounted_as(mount) } else { none },
    free: as_room(i128(as_room(figures.available_blocks)) * figures.block_size),
    block_size: BlockSize.of(figures.block_size),
    max_files: if figures.inodes > 0 { as_room(figures.free_inodes) } else { none },
    default_acl_bytes: figures.default_acl_bytes,
  }
}

// A network disk with no limit may report more room than an Int holds.
fn as_room(reported: i128) -> Int { Int(min(reported, Int.max_value())) }

// The number in statfs won't do, since ext2 and ext3 share ext4's, and devtmpfs shares tmpfs's.
fn mounted_as(mount: u64) -> FileSystem? {
  mounts = io.read("/proc/self/mountinfo") catch e {
    Log.line("willitfit: {e}")
    return none
  }

  FileSystem.of_mount_type(try mount_type(mounts, mount))
}

// A line is like "36 35 8:1 / /mnt rw shared:1 - ext4 /dev/sda1 rw". Spaces in paths are escaped.
fn mount_type(mounts: [u8], mount: u64) -> Str? {
  line = try mounts.split('\n').first_where(line => line.starts_with("{mount} "))
  (try line.cut_bytes(" - ").1).cut(' ').0.utf8()
}
