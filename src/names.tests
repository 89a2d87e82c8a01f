import ./file_systems { FileSystem }
import ./samples { attribute }

fn disk(file_system: FileSystem?) -> Destination {
  has_symlinks = file_system is not some(:fat32 | :exfat)
  Destination { file_system, block_size: 4096, free: 0, has_symlinks }
}

fn named(path: [u8], kind: FileKind = :file) -> Name { Name { path, kind } }

fn refused(destination: Destination, names: [Name], is_of_sources: Bool = false) -> List<Text> {
  Listing { names, is_of_sources }.refusals(destination)
    .map(refusal => "{refusal.path.utf8_lossy()}: {refusal.reason.text}")
}

test "a FAT refuses just the characters that it should, wherever they are" {
  fat = disk(each(FileSystem.fat32, :exfat))
  for code in 1..128 {
    char = "{Char(u8(code))}"
    is_bad = code < 0x20 or `"*:<>?\|`.contains(char)
    expect refused(fat, [named("{char}a"), named("a{char}b")]).size == 2 * Int(is_bad)
    expect refused(fat, [named("a{char}")]).size == Int(is_bad or char is "." | " ")
  }
}

test "a FAT refuses a name that isn't UTF-8, but not one that looks like its escape" {
  spelling = each<List<u8>>([0xff], [0xc3], [0xc0, 0x80], [0xed, 0xa0, 0x80])
  escaped = system.decode_file_name(spelling)
  expect refused(disk(:exfat), [named(spelling), named(escaped)])
    == ["{spelling.utf8_lossy()}: bad name"]
}

test "names clash if they're the same in one-character upper case" {
  (a, b, clashes) = each(
    ("IMG_1.JPG", "img_1.jpg", true),
    ("é", "É", true),
    ("σ", "ς", true),
    ("ı", "i", true),
    ("ᾀ", "ᾈ", true),
    ("ß", "SS", false),
    ("ß", "ẞ", false),
    ("k", "\u{212a}", false),  // the Kelvin sign, whose lower case is k
    ("é", "e\u{301}", false),
  )

  expect refused(disk(:fat32), [named(a), named("other"), named(b)])
    == if clashes { ["{a}: case clash", "{b}: case clash"] } else { [] }
}

test "a name gets its first reason, and still makes another clash" {
  special = each(FileKind.pipe, :socket, :char_device, :block_device)
  names = [
    named("a?", :link),
    named("A?", special),
    named("b?"),
    named("B?"),
    named("c", :link),
    named("C", :folder),
  ]
  expect refused(disk(:fat32), names) == [
    "a?: symbolic link", "A?: special file", "b?: bad name", "B?: bad name", "c: symbolic link",
    "C: case clash",
  ]

  other = disk(each<FileSystem?>(:ext4, :xfs, :btrfs, :tmpfs, none))
  expect refused(other, names) == []
  expect refused(Destination { ..other, has_symlinks: false }, names)
    == ["a?: symbolic link", "c: symbolic link"]
}

test "only ext4 refuses attributes, once they pass one block or 4 KiB" {
  (block_size, largest) = each((64, 68), (1024, 968), (4096, 4040), (65536, 4040))
  file_system = each(FileSystem.all)
  names = [largest, largest + 1].map(size => Name {
    ..named("{size}"),
    packed_attribute_bytes: attribute_costs.packed_bytes([attribute("user.a", size)]),
  })

  expect refused(Destination { ..disk(file_system), block_size }, names)
    == if file_system == :ext4 { ["{largest + 1}: large attributes"] } else { [] }
}

test "inherited lists leave less of ext4's block for a name's own attributes" {
  (kind, largest) = each((FileKind.link, 4040), (FileKind.file, 3964), (FileKind.folder, 3884))
  names = [largest, largest + 1].map(size => Name {
    ..named("{size}", kind),
    packed_attribute_bytes: attribute_costs.packed_bytes([attribute("user.a", size)]),
  })

  expect refused(Destination { ..disk(:ext4), default_acl_bytes: 44 }, names)
    == ["{largest + 1}: large attributes"]
}

test "a lone source is judged by what it is" {
  lone = Name { ..named("."), may_be_renamed: true }
  expect refused(disk(:fat32), [Name { ..lone, kind: :folder }]) == []
  expect refused(disk(:fat32), [Name { ..lone, kind: :pipe }]) == [".: special file"]
  expect refused(disk(:ext4), [Name { ..lone, packed_attribute_bytes: 5000 }])
    == [".: large attributes"]
}

test "a FAT judges each of several sources by the last part of its path" {
  sources = [named("bad?/fine"), named("fine/bad?"), named("a/Photos"), named("/b/photos")]
  expect refused(disk(each(FileSystem.fat32, :exfat)), sources, is_of_sources: true)
    == ["fine/bad?: bad name", "a/Photos: case clash", "/b/photos: case clash"]
  expect refused(disk(:ext4), sources, is_of_sources: true) == []
}

test "no disk keeps two sources with one name apart" {
  file_system = each<FileSystem?>(:ext4, :xfs, :btrfs, :tmpfs, :fat32, :exfat, none)
  why = if file_system is some(:fat32 | :exfat) { "case clash" } else { "same name" }
  sources = [named("a/x", :folder), named("x/y"), named("x", each(FileKind.file, :folder))]
  expect refused(disk(file_system), sources, is_of_sources: true) == ["a/x: {why}", "x: {why}"]
}
