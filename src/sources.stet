// The things that the user named to be copied, and how paths in them are shown.
import cli
import file_details
import io
import system { FileKind }
import unix { FileInfo, Metadata }
import ./names

// `shown` is what was typed, less any slashes at the end. It's empty for a lone source, whose copy
// may be given any name. `kind` is what it was when it was gathered.
pub data Source { path: Path, shown: List<u8> = [], kind: FileKind = :unknown }

pub data Unusable { source: Text, problem: Text }

// Returns each source once, in the order that a walk of a folder above them would meet them. Fails
// for the first that's no good, so that a typo doesn't wait for the others' walks.
pub fn gather(files: [cli.File]) -> List<Source> {
  // Each is examined, and none that's no good is passed over.
  claim if succeeds {
    every file in files {
      any Source.examine(source) returned _ { identical(source.path, file.path()) }
    }
  }

  claim fails == (one_of_several failed _ or Source.examine failed _)

  // "link" and "link/" are shown alike, so it takes their kinds to tell them apart.
  var sources = List<Source>(), seen = Set<(List<u8>, FileKind)>()
  for file in files {
    source = if files.size == 1 {
      Source { path: file.path() }
    } else {
      one_of_several(file.path(), file.text())
    }

    kind = source.examine().kind
    if seen.add((source.shown, kind)) { sources.push(Source { ..source, kind }) }
  }

  sources.sort_by(source => (source.shown.split('/').list(), source.kind != :link))
  sources
}

fn one_of_several(path: Path, typed: Str) -> Source {
  claim if succeeds { not result.is_alone() }

  shown = system.raw_name_bytes(typed.trim_end_chars("/"))
  if names.last_part(shown) is [] | ['.'] | ['.', '.'] {
    fail Unusable { source: typed, problem: "each of several sources needs a name of its own" }
  }

  Source { path, shown }
}

pub fn Source.is_alone(self) -> Bool { @shown.is_empty() }

// Returns the name that its copy has to have.
pub fn Source.name(self) -> [u8] { names.last_part(@shown) }

// As for cp -a, a source that's a link is only followed if it was typed with a slash at the end.
pub fn Source.examine(self) -> Metadata {
  claim if succeeds { file_details.metadata returned some(_) }
  claim if FileInfo.check_access returned :failed(_) { fails }
  claim if succeeds and not @is_alone() and result.kind is :file | :folder {
    any FileInfo.check_access(path, access) returned _ {
      identical(path, @path) and access == :read
    }
  }

  is_followed = @path.display().ends_with("/")
  found = file_details.metadata(@path, is_followed) catch e { fail @own_error(e) }
  metadata = found else fail @own_error(io.error(@path, :missing))

  // The walk wouldn't fail for these, since it opens few files, and a folder that can't be entered
  // may still be listed.
  if not @is_alone() {
    if metadata.kind is :file | :folder { @check_access(:read) }
    if metadata.kind == :folder { @check_access(:execute) }
  }

  metadata
}

fn Source.check_access(self, access: unix.Access) {
  if FileInfo.check_access(@path, access) is :failed(reason) {
    fail io.Error { path: @show(""), reason }
  }
}

// `below` is the path from the source, which is empty for the source itself.
pub fn Source.path_of(self, below: [u8]) -> List<u8> {
  if @is_alone() { return below }
  if below.is_empty() { @shown } else { concat([@shown, "/", below]) }
}

pub fn Source.show(self, below: [u8]) -> Text {
  if not @is_alone() { return system.decode_file_name(@path_of(below)) }
  if below.is_empty() { "." } else { system.decode_file_name(below) }
}

pub fn Source.own_error(self, e: io.Error) -> io.Error {
  if @is_alone() { e } else { io.Error { ..e, path: @show("") } }
}

// `e` has a path from the source.
pub fn Source.error_below(self, e: io.Error) -> io.Error {
  if @is_alone() { e } else { io.Error { ..e, path: "{@show("")}/{e.path}" } }
}
