// Decides which names a destination can't store.
import system { FileKind }
import unicode
import ./attribute_costs { packed_bytes_there }
import ./destinations { Destination }
import ./ranking { Listed }

// One name for something. Each hard link is a name of its own.
pub data Name {
  path: List<u8>,  // after its listing's prefix
  kind: FileKind,
  may_be_renamed: Bool = false,      // A lone source's copy may be given any name.
  packed_attribute_bytes: i128 = 0,  // its own, as ext4 packs them
}

// All the names that go in one folder. `prefix` is how their paths begin, such as "photos/2026/".
// The sources needn't have one in common, so each of their names has its whole path.
pub data Listing { prefix: List<u8> = [], names: List<Name>, is_of_sources: Bool = false }

pub fn last_part(path: [u8]) -> [u8] {
  claim path.ends_with(result) and not result.has('/')
  claim result.size == path.size or path[path.size - result.size - 1] == '/'

  path.cut_last('/').1 else path
}

fn Name.spelling(self) -> [u8] { last_part(@path) }

pub table Reason   | text: Str {
  symlink          | "symbolic link"
  special_file     | "special file"
  bad_name         | "bad name"
  case_clash       | "case clash"
  large_attributes | "large attributes"
  same_name        | "same name"
}

pub data Refusal { path: List<u8>, reason: Reason }

pub Refusal is Listed {
  fn path_bytes(self) -> [u8] { @path }
}

spec fn is_fat(destination: Destination) -> Bool {
  destination.file_system is some(:fat32 | :exfat)
}

spec fn is_bad(spelling: [u8]) -> Bool {
  not is_utf8(spelling)
    or any byte in spelling { byte < 0x20 or `"*:<>?\|`.bytes.has(byte) }
    or spelling.ends_with(".")
    or spelling.ends_with(" ")
}

spec fn upper_chars(spelling: [u8]) -> [Char] {
  system.decode_file_name(spelling).chars.remaining().map(char => unicode.upper_char(char))
}

spec fn reason_for(name: Name, listing: Listing, destination: Destination) -> Reason? {
  if name.kind == :link and not destination.has_symlinks { return :symlink }
  if is_fat(destination) and name.kind is not (:file | :folder | :link | :unknown) {
    return :special_file
  }

  if is_fat(destination) and not name.may_be_renamed and is_bad(name.spelling()) {
    return :bad_name
  }

  alike =
    listing.names.count(other => upper_chars(other.spelling()) == upper_chars(name.spelling()))
  if is_fat(destination) and alike > 1 { return :case_clash }

  room = max(88, min(destination.block_size, 4096) - 36)
  packed = packed_bytes_there(name.packed_attribute_bytes, name.kind, destination)
  if destination.file_system == :ext4 and packed > room { return :large_attributes }

  same = listing.names.count(other => other.spelling() == name.spelling())
  if listing.is_of_sources and same > 1 { :same_name } else { none }
}

spec fn if_refused(name: Name, listing: Listing, destination: Destination) -> [Refusal] {
  reason = reason_for(name, listing, destination) else return []
  [Refusal { path: listing.path_of(name), reason }]
}

pub spec fn refused_in(listing: Listing, destination: Destination) -> [Refusal] {
  listing.names.flat_map(name => if_refused(name, listing, destination))
}

// Whether a copy would keep every name, and keep them apart. This doesn't go by the reasons.
pub spec fn loses_nothing(listing: Listing, destination: Destination) -> Bool {
  every at, name in listing.names {
    (destination.has_symlinks or name.kind != :link)
      and (destination.file_system != :ext4
        or packed_bytes_there(name.packed_attribute_bytes, name.kind, destination)
          <= max(88, min(destination.block_size, 4096) - 36))
      and (not listing.is_of_sources
        or every before in 0..at { listing.names[before].spelling() != name.spelling() })
      and if is_fat(destination) {
        name.kind is not (:pipe | :socket | :char_device | :block_device)
          and (name.may_be_renamed or not is_bad(name.spelling()))
          and every before in 0..at {
            upper_chars(listing.names[before].spelling()) != upper_chars(name.spelling())
          }
      }
  }
}

// If this is false, there's no need to gather the names below the sources.
pub fn may_refuse_any(destination: Destination) -> Bool {
  claim result or every listing: Listing {
    listing.is_of_sources
      or every name in listing.names { reason_for(name, listing, destination) is none }
  }

  not destination.has_symlinks or destination.is_fat() or destination.file_system == :ext4
}

// Returns a refusal for each name that can't be stored.
pub fn Listing.refusals(self, destination: Destination) -> List<Refusal> {
  claim result == refused_in(self, destination)
  claim if result.is_empty() { loses_nothing(self, destination) }

  counts = if destination.is_fat() { count_upper_cases(@names) } else { Map<List<Char>, Int>() }
  source_counts = if @is_of_sources { count_spellings(@names) } else { Map<List<u8>, Int>() }
  var refusals = List<Refusal>()
  for name in @names {
    clashes = destination.is_fat() and (counts.get(name.upper_case()) else 0) > 1
    is_repeated = @is_of_sources and (source_counts.get(name.spelling()) else 0) > 1
    if name.first_reason(clashes, is_repeated, destination) is some(reason) {
      refusals.push(Refusal { path: @path_of(name), reason })
    }
  }

  refusals
}

fn Listing.path_of(self, name: Name) -> List<u8> { concat([@prefix, name.path]) }

fn Name.first_reason(self, clashes: Bool, is_repeated: Bool, destination: Destination) -> Reason? {
  if @kind == :link and not destination.has_symlinks { return :symlink }
  if destination.is_fat() {
    if @kind is :pipe | :socket | :char_device | :block_device { return :special_file }
    if not @may_be_renamed and is_bad_on_fat(@spelling()) { return :bad_name }
    if clashes { return :case_clash }
  }

  if attribute_costs.are_too_large(@packed_attribute_bytes, @kind, destination) {
    return :large_attributes
  }

  if is_repeated { :same_name } else { none }
}

fn is_bad_on_fat(spelling: [u8]) -> Bool {
  claim result == is_bad(spelling)

  spelling.utf8() is none
    or spelling.any(byte => byte < ' ' or byte is '"' | '*' | ':' | '<' | '>' | '?' | '\\' | '|')
    or spelling.last() is some('.' | ' ')
}

// Each character stays one character, so ß doesn't become SS. A byte that isn't UTF-8 has no case.
fn Name.upper_case(self) -> List<Char> {
  claim result == upper_chars(@spelling())

  system.decode_file_name(@spelling()).char_list().map(char => unicode.upper_char(char))
}

fn count_upper_cases(names: [Name]) -> Map<List<Char>, Int> {
  claim every upper: List<Char> {
    (result.get(upper) else 0) == names.count(name => upper_chars(name.spelling()) == upper)
  }

  var counts = Map<List<Char>, Int>()
  for name in names { counts.increment(name.upper_case()) }
  counts
}

fn count_spellings(names: [Name]) -> Map<List<u8>, Int> {
  claim every spelling: List<u8> {
    (result.get(spelling) else 0) == names.count(name => name.spelling() == spelling)
  }

  var counts = Map<List<u8>, Int>()
  for name in names { counts.increment(name.spelling()) }
  counts
}
