// These tests run the real main on a simulated machine.
import file_details
import server/scenarios { CommandResult, main_host, run_command }
import ./samples { FakeAttributes, FakeDisks, figures_of_stick, mounts }

with attributes.Attributes = FakeAttributes {}, disks.Disks = FakeDisks {}

fn with_tree(scene: fn()) {
  scenarios.run(main, autostart: false, files: [("top/a", "hello"), ("top/sub/b", "hi")], scene)
}

test "the whole report" with scenarios {
  with_tree(() => {
    stdout = """
      Source:      2 files and 2 folders, taking 9.0 KiB
      Destination: 1.0 MiB free, 4096-byte blocks

      Method   Like       Holes   Links     Data          Overhead  Fits?
      plain    rsync -a   filled  split  8.0 KiB  29 B to 12.7 KiB  yes: 1003.3 KiB to spare
      links    rsync -aH  filled  kept   8.0 KiB  29 B to 12.7 KiB  yes: 1003.3 KiB to spare
      sparse   cp -r      kept    split  8.0 KiB  29 B to 12.7 KiB  yes: 1003.3 KiB to spare
      archive  cp -a      kept    kept   8.0 KiB  29 B to 12.7 KiB  yes: 1003.3 KiB to spare

      Swelling under plain: 2 files
       Growth   Here    There  Why            File
      3.5 KiB  512 B  4.0 KiB  larger blocks  a
      3.5 KiB  512 B  4.0 KiB  larger blocks  sub/b

      """

    expect run_command("top --free 1M") == CommandResult { stdout }
  })
}

test "the files that swell most, and those that are too large, are named" with scenarios {
  files: List<(Str, [u8])> = [("top/a", [0; 5000]), ("top/b", [0; 600]), ("top/c\n", [0; 1])]
  scenarios.run(main, autostart: false, files: files, () => {
    ran = run_command("top --free 1M --block-size 64K --max-file-size 1000 --top 2 --method links")
    expect ran.stdout.ends_with("""
      Above the size limit: 1 file
         Size  File
      4.9 KiB  a

      Swelling under links: the top 2 of 3 files
        Growth     Here     There  Why            File
      63.5 KiB    512 B  64.0 KiB  larger blocks  c\u{fffd}
      63.0 KiB  1.0 KiB  64.0 KiB  larger blocks  b

      """)

    expect run_command("top --free 1M --top 0").stdout
      .ends_with("\nSwelling under plain: 3 files\n")
  })
}

test "each verdict has its exit code" with scenarios {
  (arguments, code, verdict) = each(
    ("--free 1M", 0, "yes: "),
    ("--free 9K", 3, "unsure: it depends on the overhead"),
    ("--free 8K", 1, "no: 29 B short"),
    ("--free 8K --block-size 512", 0, "yes: "),
    ("--free 1M --max-file-size 5", 0, "yes: "),
    ("--free 1M --max-file-size 4", 1, "no: a file is too large"),
    ("--free 1M --max-files 4", 0, "yes: "),
    ("--free 1M --max-files 3", 1, "no: it makes too many files (4)"),
  )

  with_tree(() => {
    ran = run_command("top --method plain {arguments}")
    expect ran.exit_code == code and ran.stdout.contains(verdict)
  })
}

test "a file whose name may go in a folder that's already there isn't refused" with scenarios {
  with_tree(() => {
    ran = run_command("top/a --free 4K --method plain")
    expect ran.exit_code == 3 and ran.stdout.contains("unsure: it depends on the overhead")
  })
}

test "a tree that's partly unreadable is never said to fit" with scenarios {
  with_tree(() => {
    main_host().edit_disk(disk => disk.denied = ["top/sub"])
    ran = run_command("top --free 1T")
    expect ran.exit_code == 3 and ran.stderr == "willitfit: \"sub\": access is denied\n"
    expect ran.stdout.count("unsure: part of the tree is unreadable") == 4
  })
}

test "a tree with attributes that can't be read is never said to fit" with scenarios {
  attributes.Attributes.denied = ["sub/b"]
  with_tree(() => {
    ran = run_command("top --free 1T")
    expect ran.exit_code == 3 and ran.stdout.contains("Unreadable:  1 name,")
    expect ran.stderr == "willitfit: sub/b: can't read its attributes: Permission denied\n"
    expect ran.stdout.count("unsure: part of the tree is unreadable") == 4
  })
}

test "a bad command line gets no forecast" with scenarios {
  (arguments, message) = each(
    ("nowhere --free 1G", "\"nowhere\": no such file or folder"),
    ("top", "--free is needed"),
    ("--free 1G", "too few arguments for SOURCE"),
    ("top --to nowhere", "--to nowhere: No such file or directory"),
    ("top --to nowhere --fs xfs --free 1G --block-size 4K --max-files 9", "--to nowhere"),
    ("top --fs ext4", "--free is needed"),
    ("top --free 1G --fs ntfs", "--fs has to be one of ext4, xfs, btrfs, tmpfs, fat32, exfat"),
    ("top --free lots", "must be a size"),
    ("top --free 1G --block-size 0", "--block-size must be at least one byte"),
    ("top --free 1G --max-files -1", "can't be negative"),
    ("top --free 1G --method magic", "has to be one of"),
  )

  with_tree(() => {
    ran = run_command(arguments)
    expect ran.exit_code == 2 and ran.stdout == "" and ran.stderr.contains(message)
  })
}

test "a block size in KB or MB is refused, and the message says how to write it" with scenarios {
  arguments = each(
    "--free 2600MB --block-size 128KB",
    "--free 1M --block-size 128KB",
    "--free 1G --block-size 1mb",
  )

  with_tree(() => {
    ran = run_command("top {arguments}")
    expect ran.exit_code == 2 and ran.stdout == "" and ran.stderr.contains("--block-size")
    expect ran.stderr.contains("like 128K or as a number of bytes")
  })
}

test "other block sizes are accepted, and so is KB in the other options" with scenarios {
  (arguments, destination, verdict) = each(
    ("--free 128KB --block-size 128KiB", "128000 free, 131072-byte blocks", "no: 3072 short"),
    ("--free 1M --block-size 128000", "1048576 free, 128000-byte blocks", "yes: 919352 to spare"),
    (
      "--free 1MB --block-size 512B --max-file-size 1KB",
      "1000000 free, 512-byte blocks, files up to 1000",
      "yes: 998264 to spare",
    ),
  )

  with_tree(() => {
    ran = run_command("top/a --bytes {arguments}")
    expect ran.stdout.contains("Destination: {destination}\n")
    expect ran.stdout.count("0 to 1224  {verdict}\n") == 4
  })
}

test "however a block size is spelled, it has one meaning or it's refused" with scenarios {
  (prefix, scale) =
    each(("", 1), ("k", 1 << 10), ("m", 1 << 20), ("g", 1 << 30), ("t", 1 << 40), ("p", 1 << 50))
  with_tree(() => {
    for suffix in if prefix == "" {
      ["", "b", "B"][..]
    } else {
      ["", "i", "ib", "iB", "b", "B"][..]
    } {
      for unit in [prefix + suffix, prefix.upper_ascii() + suffix] {
        for (number, bytes) in [("128", 128 * scale), ("1.0 ", scale), ("1e3", 1000 * scale)] {
          ran = run_command("top/a --free 1G --block-size '{(number + unit).trim()}'")
          if prefix != "" and suffix is "b" | "B" {
            expect ran.exit_code == 2 and ran.stdout == ""
          } else {
            expect ran.stdout.contains(" free, {bytes}-byte blocks\n")
          }
        }
      }
    }
  })
}

const typed_limits =
  "--free 64GB --block-size 32K --max-file-size 4294967295 --no-holes --no-hard-links"

test "a tree without symbolic links fits on a disk that has none" with scenarios {
  with_tree(() => {
    ran = run_command("top {typed_limits} --no-symlinks")
    stdout = run_command("top {typed_limits}").stdout
      .replace("no hard links\n", "no hard links, no symbolic links\n")
    expect ran == CommandResult { stdout } and stdout.count("yes: 59.6 GiB to spare") == 4

    ran_with_limit = run_command("top --free 1M --max-file-size 4 --no-symlinks --bytes")
    expect ran_with_limit.stdout.contains("4096-byte blocks, files up to 4, no symbolic links\n")
    expect ran_with_limit.stdout.count("no: a file is too large") == 4
  })
}

const fat_lacks = "no holes, no hard links, no symbolic links"

test "a file system has its own blocks, limits and overhead" with scenarios {
  (name, rest, high) = each(
    ("ext4", "4096-byte blocks, files up to 17592186040320", 200),
    ("xfs", "4096-byte blocks", 1224),
    ("btrfs", "4096-byte blocks", 1224),
    ("tmpfs", "4096-byte blocks", 1224),
    ("fat32", "32768-byte blocks, files up to 4294967295, {fat_lacks}", 200),
    ("exfat", "131072-byte blocks, {fat_lacks}", 200),
  )

  with_tree(() => {
    ran = run_command("top/a --fs {name} --free 1MB --bytes")
    expect ran.stdout.contains("Destination: {name}, 1000000 free, {rest}\n")
    expect ran.exit_code == 0 and ran.stdout.count(" 0 to {high}  yes") == 4
  })
}

test "the lower size limit applies, and ext4's is in blocks" with scenarios {
  (arguments, limit, code) = each(
    ("--fs fat32 --max-file-size 8G", "4294967295,", 0),
    ("--fs fat32 --max-file-size 4", "4,", 1),
    ("--fs xfs --max-file-size 8G", "8589934592\n", 0),
    ("--fs ext4 --block-size 1K --max-file-size 1P", "4398046510080\n", 0),
    ("--fs ext4 --block-size 1T", "4722366481770133585920\n", 0),
  )

  with_tree(() => {
    ran = run_command("top --free 1P --bytes {arguments}")
    expect ran.exit_code == code and ran.stdout.contains("files up to {limit}")
  })
}

test "what can't be stored is listed in byte order of path, before the swelling" with scenarios {
  files: List<(Str, [u8])> = [("top/a/b?", "x"), ("top/a.", "x"), ("top/A", "x"), ("top/z:", "x")]
  scenarios.run(main, autostart: false, files: files, () => {
    ran = run_command("top --fs exfat --free 1G --top 4")
    expect ran.exit_code == 1 and ran.stdout.count("no: some of it can't be stored\n") == 4
    expect ran.stdout.contains("""
      Can't be stored: the first 4 of 5 names
      Why         Name
      case clash  A
      case clash  a
      bad name    a.
      bad name    a/b?

      Swelling
      """)

    expect run_command("top --fs fat32 --free 1G --top 0").stdout
      .contains("\nCan't be stored: 5 names\n\n")
    expect run_command("top/a --fs fat32 --free 1G").stdout.contains("stored: 1 name\n")
    expect run_command("top/z: --fs fat32 --free 1G").exit_code == 0
    expect run_command("top --fs ext4 --free 1G").exit_code == 0
  })
}

// The folder "there" is on a disk with those figures.
fn with_disk(figures: disks.Figures, scene: fn()) {
  disks.Disks.by_folder["there"] = figures
  with_tree(() => {
    scenarios.write_file("/proc/self/mountinfo", mounts)
    scene()
  })
}

test "what's typed replaces what's read, but lifts none of a file system's limits" with scenarios {
  fat32_limits = "files up to 4294967295, room for 7 files, {fat_lacks}"
  (arguments, destination) = each(
    ("", "fat32, 16384000 free, 16384-byte blocks, {fat32_limits}"),
    ("--free 1GB --block-size 512", "fat32, 1000000000 free, 512-byte blocks, {fat32_limits}"),
    ("--max-file-size 8G", "fat32, 16384000 free, 16384-byte blocks, {fat32_limits}"),
    ("--fs xfs --max-files 9", "xfs, 16384000 free, 16384-byte blocks, room for 9 files"),
  )

  with_disk(disks.Figures { ..figures_of_stick, inodes: 8, free_inodes: 7 }, () => {
    ran = run_command("top --to there --bytes {arguments}")
    expect ran.exit_code == 0 and ran.stdout.contains("Destination: {destination}\n")
  })
}

test "an unknown file system takes away a yes, and changes nothing else" with scenarios {
  (arguments, code, verdict) = each(
    ("", 3, "unsure: the file system is unknown"),
    ("--free 1G", 3, "unsure: the file system is unknown"),
    ("--free 33K", 3, "unsure: it depends on the overhead"),
    ("--free 32K", 1, "no: 29 B short"),
    ("--fs ext4", 0, "yes: "),
  )

  with_disk(disks.Figures { ..figures_of_stick, mount: 6 }, () => {
    ran = run_command("top --to there {arguments}")
    expect ran.exit_code == code and ran.stdout.count(verdict) == 4
    expect ran.stdout.contains("Destination: unknown file system, ") == (code != 0)
  })
}

fn with_sources(scene: fn()) {
  files: List<(Str, [u8])> = [("a/x", "x"), ("b/y", "x"), ("home/a/z", "x"), ("notes", "x")]
  scenarios.run(main, autostart: false, files: files, scene)
}

test "several sources get one report, in any order and among the options" with scenarios {
  arguments = each(
    "b home/./a notes --free 1M --method plain",
    "--free 1M --method plain notes home/./a// b/",
    "notes --free 1M b --method plain home/./a",
    "b notes b/ home/./a notes --free 1M --method plain",
  )

  with_sources(() => {
    stdout = """
      Source:      3 files and 2 folders, taking 9.5 KiB
      Destination: 1.0 MiB free, 4096-byte blocks

      Method  Like      Holes   Links      Data          Overhead  Fits?
      plain   rsync -a  filled  split  12.0 KiB  18 B to 13.9 KiB  yes: 998.1 KiB to spare

      Swelling under plain: 3 files
       Growth   Here    There  Why            File
      3.5 KiB  512 B  4.0 KiB  larger blocks  b/y
      3.5 KiB  512 B  4.0 KiB  larger blocks  home/./a/z
      3.5 KiB  512 B  4.0 KiB  larger blocks  notes

      """

    expect run_command(arguments) == CommandResult { stdout }
  })
}

test "each source counts toward --max-files, even one that's inside another" with scenarios {
  (typed, count) = each(("a b", 4), ("a notes", 3), ("a a/x", 3), ("home home/a", 5))
  with_sources(() => {
    expect run_command("{typed} --free 1M --max-files {count}").exit_code == 0
    ran = run_command("{typed} --free 1M --max-files {count - 1}")
    expect ran.exit_code == 1 and ran.stdout.count("too many files ({count})") == 4
  })
}

test "two sources with one name never fit" with scenarios {
  with_sources(() => {
    ran = run_command("home/a b a --free 1T")
    expect ran.exit_code == 1 and ran.stdout.count("no: some of it can't be stored") == 4
    expect ran.stdout.contains("2 names\nWhy        Name\nsame name  a\nsame name  home/a\n")
  })
}

test "a source with no name of its own is only accepted alone" with scenarios {
  typed = each(".", "./", "..", "/", "//", "b/.", "home/a/..", "home/a/../")
  with_sources(() => {
    ran = run_command("a {typed} --free 1G")
    expect ran.exit_code == 2 and ran.stdout == "" and ran.stderr.contains(typed)
    expect ran.stderr.ends_with(": each of several sources needs a name of its own\n")
    expect run_command("{typed} --free 1G").exit_code == 0
  })
}

test "on standard error, a path begins with its source" with scenarios {
  attributes.Attributes.denied = ["y"]
  with_sources(() => {
    main_host().edit_disk(disk => disk.denied = ["home/a"])
    ran = run_command("home/ ./b --free 1T")
    expect ran.exit_code == 3 and ran.stderr == """
      willitfit: ./b/y: can't read its attributes: Permission denied
      willitfit: "home/a": access is denied

      """

    stderr = "willitfit: \"gone\": no such file or folder\n"
    expect run_command("a gone/ b --free 1G") == CommandResult { exit_code: 2, stderr }
  })
}

test "if one of several sources can't be read, there's no forecast for the rest" with scenarios {
  (typed, mode) = each(("notes", 0o200), ("b", 0), ("b/", 0o300), ("b", 0o600))
  arguments = each("{typed} a", "a {typed} home", "a {typed}")
  path = typed.trim_suffix("/")
  with_sources(() => {
    main_host().edit_disk(disk => {
      with Fs, system.Disk, FileInfo, FileControl = edit disk {
        file_details.chmod("./{path}", mode) catch e { panic("it's there: {e}") }
      }
    })

    stderr = "willitfit: \"{path}\": access is denied\n"
    expect run_command("{arguments} --free 1G") == CommandResult { exit_code: 2, stderr }
  })
}

test "nor is there if its attributes can't be, unless it's alone" with scenarios {
  attributes.Attributes.denied = [""]
  with_sources(() => {
    stderr = "willitfit: a: can't read its attributes: Permission denied\n"
    expect run_command("a b --free 1G") == CommandResult { exit_code: 2, stderr }
    expect run_command("a --free 1G").exit_code == 3
  })
}

// "link" leads to `target`.
fn with_link(target: Path, scene: fn()) {
  with_sources(() => {
    main_host().edit_disk(disk => {
      with Fs, system.Disk, FileInfo, FileControl = edit disk {
        file_details.make_symlink(target, "link") catch e { panic("its name is free: {e}") }
      }
    })

    scene()
  })
}

const not_followed = "willitfit: link: it's a symbolic link, and is not followed\n"

test "a source that's a symbolic link doesn't fit on a disk without them" with scenarios {
  typed = each("a link", "link", "link a link")
  with_link(each<Path>("b", "notes", "nowhere"), () => {
    ran = run_command("{typed} --fs exfat --free 10G")
    expect ran.exit_code == 1 and ran.stdout.count("no: it needs symbolic links") == 4
    expect ran.stderr == not_followed

    on_ext4 = run_command("{typed} --fs ext4 --free 10G")
    expect on_ext4.exit_code == 0 and on_ext4.stderr == not_followed
  })
}

test "with a slash a link is followed, which makes another source with its name" with scenarios {
  with_link("b", () => {
    followed = run_command("a link/ link// --fs exfat --free 10G")
    expect followed.exit_code == 0 and followed.stderr == ""
    expect followed.stdout.contains("2 files and 2 folders")

    both = run_command("link/ link --free 10G")
    expect both.exit_code == 1 and both.stderr == not_followed
    expect both.stdout.contains("same name  link\nsame name  link\n")

    on_exfat = run_command("{each("link link/", "link/ link")} --fs exfat --free 10G")
    expect on_exfat.stdout.contains("symbolic link  link\ncase clash     link\n")
  })
}
