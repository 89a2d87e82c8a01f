// The things that the user named to be copied, and how paths in them are shown.
import cli
import file_details
import io
import system
import unix { FileInfo, Metadata }
import ./names

// `shown` is what was typed, less any slashes at the end. It's empty for a lone source, whose copy
// may be given any name.
pub data Source { path: Path, shown: List<u8> = [] }

pub data Unusable { source: Text, problem: Text }

// Returns each source once, in the order that a walk of a folder above them would meet them. Fails
// for the first of several that's no good, so that a typo doesn't wait for the others' walks.
pub fn gather(files: [cli.File]) -> List<Source> {
  // Each of several is examined, and none that's no good is passed over.
  claim if succeeds and files.size > 1 {
    every file in files {
      any Source.examine(source) returned _ { identical(source.path, file.path()) }
    }
  }

  claim fails == (one_of_several failed _ or Source.examine failed _)

  if files is [file] { return [Source { path: file.path() }] }

  var sources = List<Source>(), seen = Set<List<u8>>()
  for file in files {
    source = one_of_several(file.path(), file.text())
    _ = source.examine()
    if seen.add(source.shown) { sources.push(source) }
  }

  sources.sort_by(source => source.shown.split('/').list())
  sources
}

fn one_of_several(path: Path, typed: Str) -> Source {
  claim if succeeds { not result.is_alone() }

  shown = system.raw_name_bytes(typed.trim_end_chars("/"))
  if names.last_part(shown) is [] | ['.'] | ['.', '.'] {
    fail Unusable { source: typed, problem: "each of several sources needs a name of its own" }
  }

  Source { path, shown }
}

pub fn Source.is_alone(self) -> Bool { @shown.is_empty() }

// Returns the name that its copy has to have.
pub fn Source.name(self) -> [u8] { names.last_part(@shown) }

// A source that's a link is followed.
pub fn Source.examine(self) -> Metadata {
  claim if succeeds { file_details.metadata returned some(_) }
  claim if FileInfo.check_access returned :failed(_) { fails }
  claim if succeeds and not @is_alone() and result.kind is :file | :folder {
    any FileInfo.check_access(path, access) returned _ {
      identical(path, @path) and access == :read
    }
  }

  found = file_details.metadata(@path, true) catch e { fail @own_error(e) }
  metadata = found else fail @own_error(io.error(@path, :missing))

  // The walk wouldn't fail for these, since it opens few files, and a folder that can't be entered
  // may still be listed.
  if not @is_alone() {
    if metadata.kind is :file | :folder { @check_access(:read) }
    if metadata.kind == :folder { @check_access(:execute) }
  }

  metadata
}

fn Source.check_access(self, access: unix.Access) {
  if FileInfo.check_access(@path, access) is :failed(reason) {
    fail io.Error { path: @show(""), reason }
  }
}

// `below` is the path from the source, which is empty for the source itself.
pub fn Source.path_of(self, below: [u8]) -> List<u8> {
  if @is_alone() { return below }
  if below.is_empty() { @shown } else { concat([@shown, "/", below]) }
}

pub fn Source.show(self, below: [u8]) -> Text {
  if not @is_alone() { return system.decode_file_name(@path_of(below)) }
  if below.is_empty() { "." } else { system.decode_file_name(below) }
}

pub fn Source.own_error(self, e: io.Error) -> io.Error {
  if @is_alone() { e } else { io.Error { ..e, path: @show("") } }
}

// `e` has a path from the source.
pub fn Source.error_below(self, e: io.Error) -> io.Error {
  if @is_alone() { e } else { io.Error { ..e, path: "{@show("")}/{e.path}" } }
}
