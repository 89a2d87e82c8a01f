// Decides which names a destination can't store.
import system { FileKind }
import unicode
import ./overhead
import ./plans { Destination }
import ./ranking { Listed }

// One name for something. Each hard link is a name of its own.
pub data Name {
  spelling: List<u8>,  // This is empty for the source itself, whose copy may be given any name.
  kind: FileKind,
  attribute_bytes: i128 = 0,  // as ext4 packs them
}

// All the names in one folder. `folder` is its path from the source. For the source that's empty,
// and the source itself is among the names.
pub data Listing { folder: List<u8>, names: List<Name> }

pub table Reason   | text: Str {
  symlink          | "symbolic link"
  special_file     | "special file"
  bad_name         | "bad name"
  case_clash       | "case clash"
  large_attributes | "large attributes"
}

pub data Refusal { path: List<u8>, reason: Reason }

pub Refusal is Listed {
  fn path_bytes(self) -> [u8] { @path }
}

// If this is false, there's no need to gather names.
pub fn may_refuse_any(destination: Destination) -> Bool {
  not destination.has_symlinks or destination.is_fat() or destination.file_system == :ext4
}

// Returns a refusal for each name that can't be stored.
pub fn Listing.refusals(self, destination: Destination) -> List<Refusal> {
  counts = if destination.is_fat() { count_upper_cases(@names) } else { Map<Text, Int>() }
  var refusals = List<Refusal>()
  for name in @names {
    clashes = destination.is_fat() and (counts.get(name.upper_case()) else 0) > 1
    if name.first_reason(clashes, destination) is some(reason) {
      refusals.push(Refusal { path: @path_of(name), reason })
    }
  }

  refusals
}

fn Listing.path_of(self, name: Name) -> List<u8> {
  if name.spelling.is_empty() { return ['.'] }
  if @folder.is_empty() { name.spelling } else { concat([@folder, "/", name.spelling]) }
}

fn Name.first_reason(self, clashes: Bool, destination: Destination) -> Reason? {
  if @kind == :link and not destination.has_symlinks { return :symlink }
  if destination.is_fat() {
    if @kind is :pipe | :socket | :char_device | :block_device { return :special_file }
    if is_bad_on_fat(@spelling) { return :bad_name }
    if clashes { return :case_clash }
  }

  if destination.file_system == :ext4
      and overhead.passes_one_block(@attribute_bytes, destination.block_size) {
    return :large_attributes
  }

  none
}

fn is_bad_on_fat(spelling: [u8]) -> Bool {
  spelling.utf8() is none
    or spelling.any(byte => byte < ' ' or byte is '"' | '*' | ':' | '<' | '>' | '?' | '\\' | '|')
    or spelling.last() is some('.' | ' ')
}

// Each character stays one character, so ß doesn't become SS. A byte that isn't UTF-8 has no case.
fn Name.upper_case(self) -> Text {
  var upper = ""
  for char in system.decode_file_name(@spelling).chars { upper.push_char(unicode.upper_char(char)) }
  upper
}

fn count_upper_cases(names: [Name]) -> Map<Text, Int> {
  var counts = Map<Text, Int>()
  for name in names { counts.increment(name.upper_case()) }
  counts
}
