// The things that the user named to be copied, and how paths in them are shown.
import cli
import file_details
import io
import system { FileKind }
import unix { FileInfo, Metadata }
import ./names

// A lone source's copy may be given any name, so paths start below it. One of several keeps its
// name, and its paths begin with what was typed, less any slashes at the end.
pub type Role = alone | one_of_several(typed: List<u8>)

// `kind` is what it was when it was gathered.
pub data Source { path: Path, role: Role, kind: FileKind = :unknown }

// Where a name is in its source. A path starts at the source, and leaves it out.
pub type Place = itself | below(path: [u8])

pub data Unusable { source: Text, problem: Text }

// Returns each source once, in the order that a walk of a folder above them would meet them. Fails
// for the first that's no good, so that a typo doesn't wait for the others' walks.
pub fn gather(files: [cli.File]) -> List<Source> {
  // Each is examined, and none that's no good is passed over.
  claim if succeeds {
    every file in files {
      any Source.examine(source) returned _ { identical(source.path, file.path()) }
    }
  }

  claim fails == (one_of_several failed _ or Source.examine failed _)

  // "link" and "link/" are shown alike, so it takes their kinds to tell them apart.
  var sources = List<Source>(), seen = Set<(List<u8>, FileKind)>()
  for file in files {
    source = if files.size == 1 {
      Source { path: file.path(), role: :alone }
    } else {
      one_of_several(file.path(), file.text())
    }

    kind = source.examine().kind
    if seen.add((source.shown(), kind)) { sources.push(Source { ..source, kind }) }
  }

  sources.sort_by(source => (source.shown().split('/').list(), source.kind != :link))
  sources
}

fn one_of_several(path: Path, typed: Str) -> Source {
  claim if succeeds { result.role is :one_of_several(_) }

  trimmed = system.raw_name_bytes(typed.trim_end_chars("/"))
  if names.last_part(trimmed) is [] | ['.'] | ['.', '.'] {
    fail Unusable { source: typed, problem: "each of several sources needs a name of its own" }
  }

  Source { path, role: :one_of_several(trimmed) }
}

// Returns the length of the name that its copy has to have, or 0 if it may have any.
pub fn Source.name_bytes(self) -> Size {
  if @role is :one_of_several(typed) { names.last_part(typed).size } else { 0 }
}

// As for cp -a, a source that's a link is only followed if it was typed with a slash at the end.
pub fn Source.examine(self) -> Metadata {
  claim if succeeds { file_details.metadata returned some(_) }
  claim if FileInfo.check_access returned :failed(_) { fails }
  claim if succeeds and @role is :one_of_several(_) and result.kind is :file | :folder {
    any FileInfo.check_access(path, access) returned _ {
      identical(path, @path) and access == :read
    }
  }

  is_followed = @path.display().ends_with("/")
  found = file_details.metadata(@path, is_followed) catch e { fail @own_error(e) }
  metadata = found else fail @own_error(io.error(@path, :missing))

  // The walk wouldn't fail for these, since it opens few files, and a folder that can't be entered
  // may still be listed.
  if @role is :one_of_several(_) {
    if metadata.kind is :file | :folder { @check_access(:read) }
    if metadata.kind == :folder { @check_access(:execute) }
  }

  metadata
}

fn Source.check_access(self, access: unix.Access) {
  if FileInfo.check_access(@path, access) is :failed(reason) {
    fail io.Error { path: @show(:itself), reason }
  }
}

// Returns the source's own path, as the report gives it.
pub fn Source.shown(self) -> [u8] {
  match @role {
    :alone => "."
    :one_of_several(typed) => typed
  }
}

// The same, for a path from the source.
pub fn Source.shown_below(self, path: [u8]) -> List<u8> {
  match @role {
    :alone => path
    :one_of_several(typed) => concat([typed, "/", path])
  }
}

pub fn Source.show(self, place: Place) -> Text {
  match place {
    :itself => system.decode_file_name(@shown())
    :below(path) => system.decode_file_name(@shown_below(path))
  }
}

// A lone source keeps the path that was typed, since "." wouldn't say what's wrong.
pub fn Source.own_error(self, e: io.Error) -> io.Error {
  match @role {
    :alone => e
    :one_of_several(_) => io.Error { ..e, path: @show(:itself) }
  }
}

// `e` has a path from the source.
pub fn Source.error_below(self, e: io.Error) -> io.Error {
  match @role {
    :alone => e
    :one_of_several(_) => io.Error { ..e, path: "{@show(:itself)}/{e.path}" }
  }
}

// The C files take an empty path for the source itself.
pub fn Place.path_for_c(self) -> [u8] {
  match self {
    :itself => ""
    :below(path) => path
  }
}
