// The real system calls are tried by test/destinations.py.
import system { FakeDisk }
import unix { FileControl, FileInfo }
import ./samples { FakeDisks, figures_of_stick, mounts }

with Fs, system.Disk, FileInfo, FileControl = FakeDisk.new(), Disks = FakeDisks {}

fn examined(figures: Figures) -> Disk {
  Fs.write_file("/proc/self/mountinfo", mounts)
  Disks.by_folder["there"] = figures
  examine("there")
}

test "a disk has the type that its own mount has" {
  (mount, file_system) = each<(u64?, FileSystem?)>(
    (10, :ext4),
    (1, :fat32),
    (2, :exfat),
    (3, :xfs),
    (4, :btrfs),
    (5, :tmpfs),
    (6, none),
    (7, none),
    (8, none),
    (9, none),
    (99, none),
    (none, none),
  )

  expect examined(Figures { ..figures_of_stick, mount }).file_system == file_system
}

test "without the list of mounts, the type is unknown" {
  Disks.by_folder["there"] = figures_of_stick
  expect examine("there").file_system is none
}

test "there's a limit on files only if the disk counts inodes" {
  expect examined(figures_of_stick) == Disk {
    folder_identity: (2065, 1),
    file_system: :fat32,
    free: 16_384_000,
    block_size: 16384,
    max_files: none,
  }

  expect examined(Figures { ..figures_of_stick, inodes: 9, free_inodes: 3 }).max_files == 3
  expect examined(Figures { ..figures_of_stick, inodes: 9, free_inodes: 0 }).max_files == 0
}

test "figures may be zero, or as large as 64 bits hold" {
  silent = examined(Figures { ..figures_of_stick, block_size: 0 })
  expect silent.free == 0 and silent.block_size is none

  most = u64.max_value()
  endless = examined(Figures {
    ..figures_of_stick,
    block_size: each(4096, most),
    available_blocks: most,
    inodes: most,
    free_inodes: most,
  })

  expect endless.free == Int.max_value() and endless.max_files == Int.max_value()
}

test "a folder that's missing or read-only is no destination" {
  expect examine("nowhere") fails Unusable { problem: "No such file or directory", .. }
  expect examined(Figures { ..figures_of_stick, is_read_only: true }) fails Unusable {
    problem: "it's mounted read-only",
    ..,
  }
}
