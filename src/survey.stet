// Walks the sources, and reports each thing in them once.
import file_details
import file_trees
import io
import system
import unix { FileInfo, Metadata }
import ./attribute_costs
import ./attributes { Attribute, Attributes }
import ./copying { Identity, Item, Kind }
import ./holes
import ./names { Listing, Name }
import ./sources { Place, Source }

pub type Finding =
  | item(Item)
  | listing(Listing)
  | unmapped(path: Text, problem: Text)  // The file is also reported as an item, without holes.
  | attributes_unreadable(path: Text, problem: Text)  // It's also an item, without attributes.
  | unreadable(io.Error)

const stat_block_bytes = 512  // the unit of st_blocks, on every file system

// st_blksize is the size of write that a disk prefers, which may be many blocks. It's only believed
// up to the usual size of a block.
const usual_block_bytes = 4096

// An item with several hard links waits here until the walk has met its names in every source.
type Linked = Map<Identity, Item>

// Names wait here until the walk leaves their folder, since a later one may clash with them.
type OpenFolders {
  wants_names: Bool,
  names_by_prefix: Map<List<u8>, List<Name>> = Map(),  // such as "a/b/", from the current source
}

fn name_for(path: [u8], metadata: Metadata, item: Item) -> Name {
  Name {
    path,
    kind: metadata.kind,
    packed_attribute_bytes: attribute_costs.packed_bytes(item.attributes),
  }
}

fn OpenFolders.add(edit self, path: [u8], metadata: Metadata, item: Item) {
  if not @wants_names { return }

  spelling = names.last_part(path)
  prefix = path[..path.size - spelling.size]
  @names_by_prefix.get_or_insert(prefix, []).push(name_for(spelling, metadata, item))
}

fn OpenFolders.close(edit self, source: Source, prefix: [u8], report: fn(Finding)) {
  inside = @names_by_prefix.swap_remove(prefix) else return
  report(:listing(Listing { prefix: source.shown_below(prefix), names: inside }))
}

// The walk never leaves the source, nor a folder that it loses track of.
fn OpenFolders.close_all(edit self, source: Source, report: fn(Finding)) {
  for prefix in @names_by_prefix.keys() { @close(source, prefix, report) }
}

pub type Survey {
  linked: Linked,
  open: OpenFolders,
  source_names: List<Name> = [],  // They all go in one folder, so they wait until the end.
}

// With `wants_names`, each name below a source is also reported in a listing, if it was examined.
pub fn Survey.new(wants_names: Bool) -> Survey {
  Survey { linked: Linked(), open: OpenFolders { wants_names } }
}

// Reports what had to wait for the last source: the listing of the sources, and hard links.
pub fn Survey.finish(self, report: fn(Finding)) {
  report(:listing(Listing { names: @source_names, is_of_sources: true }))
  for _, item in @linked { report(:item(item)) }
}

// Why something's attributes couldn't be read, or its holes mapped. It's counted without them.
data Problems { attributes: Text? = none, holes: Text? = none }

fn Problems.report(self, source: Source, place: Place, report: fn(Finding)) {
  if @attributes is some(why) { report(:attributes_unreadable(source.show(place), why)) }
  if @holes is some(why) { report(:unmapped(source.show(place), why)) }
}

// Fails only if `source` itself can't be read. No link below it is followed.
pub fn Survey.walk(edit self, source: Source, report: fn(Finding)) {
  top = source.examine()
  @meet_source(source, top, report)
  if top.kind == :folder {
    @walk_below(source, report) catch e { fail source.own_error(e) }
  }

  @open.close_all(source, report)
}

// If one of several sources can't be read, a report on the rest could pass for one on the whole
// copy. So its attributes have to be readable too, while a lone source's only make the answer
// "unsure".
fn Survey.meet_source(edit self, source: Source, metadata: Metadata, report: fn(Finding)) {
  var problems = @meet(source, :itself, metadata, report)
  fatal: Text? = if source.role is :one_of_several(_) { problems.attributes.take() } else { none }
  problems.report(source, :itself, report)
  if fatal is some(why) {
    fail sources.Unusable {
      source: source.show(:itself),
      problem: "can't read its attributes: {why}",
    }
  }
}

fn Survey.walk_below(edit self, source: Source, report: fn(Finding)) {
  folder = io.Folder.open_to_read(source.path)
  before_listing = file_details.metadata_of(folder)
  file_trees.walk_in(folder, entry => {
    match entry.event {
      :found(_) => @visit(source, entry, report)
      :failed(e) => report(unreadable(source, entry, e))
      :leaving(found) => {
        @open.close(source, concat([entry.relative_path, "/"]), report)
        leave(source, entry, found, report)
      }
    }

    :enter
  })

  if has_changed(before_listing, file_details.metadata_of(folder)) {
    report(:unreadable(io.Error { path: source.show(:itself), reason: :changed }))
  }
}

fn unreadable(source: Source, entry: file_trees.WalkEntry, reason: system.FsError) -> Finding {
  :unreadable(source.error_below(file_trees.error_at(entry, reason)))
}

// A folder is listed just once, so the walk may miss whatever is renamed, moved or added after
// that. If another folder now has this one's name, that's a change to the folder above, or an
// automount.
fn has_changed(before: Metadata, now: Metadata) -> Bool {
  now.is_same_file(before) and (now.modified != before.modified or now.changed != before.changed)
}

fn leave(
  source: Source,
  entry: file_trees.WalkEntry,
  before_listing: Metadata,
  report: fn(Finding),
) {
  match FileInfo.stat(:below(entry.folder, entry.name), false) {
    :ok(now) => if has_changed(before_listing, now) { report(unreadable(source, entry, :changed)) }
    :failed(:missing) => {}  // That's a change to the folder above.
    :failed(e) => report(unreadable(source, entry, e))
  }
}

spec fn may_have_other_names(seen: Metadata) -> Bool { seen.kind != :folder and seen.links > 1 }

spec fn names_met(linked: Linked, seen: Metadata) -> Int {
  linked.get((seen.device, seen.inode))?.names else 0
}

fn Survey.visit(edit self, source: Source, entry: file_trees.WalkEntry, report: fn(Finding)) {
  // A name is only taken for a hard link to an earlier file if it has the same device and inode.
  claim every key: Identity {
    @linked.get(key) == (old @linked).get(key) or any file_trees.metadata_of(_) returned found {
      found is some(seen) and key == (seen.device, seen.inode) and may_have_other_names(seen)
    }
  }

  // And then it always is, and adds one name to that file.
  claim every file_trees.metadata_of(_) returned found {
    if found is some(seen) and may_have_other_names(seen) {
      names_met(@linked, seen) == names_met(old @linked, seen) + 1
    }
  }

  found = file_trees.metadata_of(entry) catch e {
    return report(:unreadable(source.error_below(e)))
  }

  metadata = found else return  // It's gone, and its folder will be reported as changed.
  place = Place.below(entry.relative_path)
  @meet(source, place, metadata, report).report(source, place, report)
}

// Counts one name. A file is only examined under its first, so a later one has no problems.
fn Survey.meet(
  edit self,
  source: Source,
  place: Place,
  metadata: Metadata,
  report: fn(Finding),
) -> Problems {
  // A source is matched up as any other name is, and a file keeps the data that it was first given.
  claim every key: Identity {
    @linked.get(key) == (old @linked).get(key)
      or (key == (metadata.device, metadata.inode) and may_have_other_names(metadata))
  }

  claim if may_have_other_names(metadata) {
    names_met(@linked, metadata) == names_met(old @linked, metadata) + 1
  }

  claim every key, earlier in old @linked { @linked.get(key)?.kind == earlier.kind }
  claim (result.attributes is not none) == (Attributes.list failed _)

  identity = (metadata.device, metadata.inode)
  has_links = metadata.kind != :folder and metadata.links > 1
  if has_links and edit @linked.get(identity) is some(item) {
    item.names += 1
    note_name(source, place, metadata, edit item, edit @source_names, edit @open)
    return Problems {}
  }

  var (item, problems) = describe(source, place, metadata)
  note_name(source, place, metadata, edit item, edit @source_names, edit @open)
  if has_links { @linked[identity] = item } else { report(:item(item)) }
  problems
}

// Adds a name's length to its item, and keeps the name for its listing.
fn note_name(
  source: Source,
  place: Place,
  metadata: Metadata,
  edit item: Item,
  edit source_names: List<Name>,
  edit open: OpenFolders,
) {
  match place {
    :itself => {
      item.source_names += 1
      item.source_name_bytes += source.name_bytes()
      name = name_for(source.shown(), metadata, item)
      source_names.push(Name { ..name, may_be_renamed: source.role is :alone })
    }
    :below(path) => {
      item.name_bytes += names.last_part(path).size
      open.add(path, metadata, item)
    }
  }
}

// Returns an item with one name, which has yet to be noted.
fn describe(source: Source, place: Place, metadata: Metadata) -> (Item, Problems) {
  // The system is asked for this name's attributes, and the item has just those.
  claim Attributes.list.calls.size == 1
  claim before Attributes.list(asked_source, asked_below) {
    asked_source == system.raw_name_bytes(source.path.display())
      and if place is :below(path) { asked_below == path } else { asked_below.is_empty() }
  }

  claim every Attributes.list returned listed { result.0.attributes == listed }
  claim (result.1.attributes is not none) == (Attributes.list failed _)

  var problems = Problems {}
  below = place.path_for_c()
  attributes = Attributes.list(system.raw_name_bytes(source.path.display()), below) catch e {
    problems.attributes = e.message
    List<Attribute>()
  }

  kind: Kind = match metadata.kind {
    :file | :unknown => {
      mapping = holes.map_file(source.path, below, metadata)
      problems.holes = take mapping.problem
      :file(take mapping.map)
    }
    :folder => :folder
    :link => :symlink(metadata.size)
    :pipe | :socket | :char_device | :block_device => :special
  }

  item = Item {
    path: source.show(place),
    identity: (metadata.device, metadata.inode),
    kind,
    on_disk: i128(metadata.blocks) * stat_block_bytes,
    source_block_size: metadata.block_size.clamp(stat_block_bytes, usual_block_bytes),
    name_bytes: 0,
    attributes,
  }

  (item, problems)
}
