import cli
import file_trees
import io
import system
import ./attributes
import ./copying { Method }
import ./destinations { Destination, FileCount }
import ./disks { Disk }
import ./file_systems { FileSystem }
import ./forecast { Forecast }
import ./holes
import ./names
import ./nesting { Target }
import ./plans { Answer }
import ./report
import ./sizes { WrittenBlockSize, WrittenSize }
import ./sources { Source }
import ./survey { Survey }
import ./warnings

type Files = List<cli.File> where it.size > 0

// Forecasts the space that a tree will need on another disk, for each way of copying it.
// Several sources, folders or files, are taken as one copy into a folder that's already there.
// Exits with 0 if a method fits, 1 if none does, 2 if there's no forecast and 3 if it's unsure.
data Options {
  sources: Files,
  to: cli.File?,                  // read the destination from the disk that holds this folder
  fs: FileSystem?,                // its file system
  free: WrittenSize?,             // its free space, such as 500G or 2TB (required without --to)
  block_size: WrittenBlockSize?,  // its block or cluster size (4096 without --to or --fs)
  max_file_size: WrittenSize?,    // the largest file that it can hold
  max_files: FileCount?,          // how many more files, folders and links it can hold
  no_holes: Bool,                 // it can't keep holes, like FAT and exFAT
  no_hard_links: Bool,            // it has no hard links, like FAT and exFAT
  no_symlinks: Bool,              // it has no symbolic links, like FAT and exFAT
  method: Method?,                // judge only this way of copying
  top: FileCount = 10,            // how many files to name in each list
  bytes: Bool,                    // show sizes as exact numbers of bytes
}
  where free is not none or to is not none, "--free is needed",
    block_size?.bytes != 0, "--block-size must be at least one byte"

Options is cli.Cli {
  sources as "SOURCE",
  to as "--to FOLDER",
  fs as "--fs",
  free as "--free SIZE",
  block_size as "--block-size SIZE",
  max_file_size as "--max-file-size SIZE",
  method as "--method"
}

const no_forecast: u8 = 2
const default_block_size = 4096

table exit_code(answer: Answer) -> u8 {
  :yes    => 0
  :no     => 1
  :unsure => 3
}

fn lower_limit(a: i128?, b: i128?) -> i128? {
  if a is some(first) and b is some(second) { min(first, second) } else { a else b }
}

// `disk` is what `--to` read.
fn Options.destination(self, disk: Disk?) -> Destination {
  // What's typed replaces what was read, and that replaces the default.
  claim result.file_system == (@fs else disk?.file_system)
  claim result.has_unknown_file_system == (disk is not none and result.file_system is none)
  claim result.free == (@free?.bytes else disk?.free)
  claim result.max_files == (@max_files else disk?.max_files)
  claim result.default_acl_bytes == disk?.default_acl_bytes
  claim result.block_size
    == (@block_size?.bytes else disk?.block_size else match result.file_system {
      some(:fat32) => 32 * 1024
      some(:exfat) => 128 * 1024
      else => 4 * 1024
    })

  // An option can add to the file system's own limits, but never lifts one.
  claim every size: Int {
    (result.max_file_size is some(limit) and size > limit)
      == ((@max_file_size is some(typed) and size > typed.bytes)
        or (result.file_system is some(:ext4) and size > 4_294_967_295 * result.block_size)
        or (result.file_system is some(:fat32) and size > 4_294_967_295))
  }

  spec has_them = result.file_system is not some(:fat32 | :exfat)
  claim result.has_holes == (has_them and not @no_holes)
  claim result.has_hard_links == (has_them and not @no_hard_links)
  claim result.has_symlinks == (has_them and not @no_symlinks)

  file_system = @fs else disk?.file_system
  block_size = @block_size?.bytes
    else disk?.block_size
    else file_system?.usual_block_size
    else default_block_size
  is_fat = file_system?.is_fat else false
  Destination {
    file_system,
    has_unknown_file_system: disk is not none and file_system is none,
    block_size,
    free: @free?.bytes else disk?.free else panic("Options has --free or --to"),
    max_file_size: lower_limit(@max_file_size?.bytes, file_system?.max_file_size(block_size)),
    max_files: @max_files else disk?.max_files,
    has_holes: not (@no_holes or is_fat),
    has_hard_links: not (@no_hard_links or is_fat),
    has_symlinks: not (@no_symlinks or is_fat),
    default_acl_bytes: disk?.default_acl_bytes,
  }
}

fn Options.target(self) -> Target? {
  folder = try @to
  Target { folder, disk: disks.examine(folder.path()) }
}

fn record(edit forecast: Forecast, finding: survey.Finding) {
  claim forecast.items == old forecast.items + if finding is :item(item) { [item] } else { [] }
  claim forecast.listings
    == old forecast.listings + if finding is :listing(listing) { [listing] } else { [] }
  claim forecast.unmapped == old forecast.unmapped + Int(finding is :unmapped(_, _))
  claim forecast.unreadable
    == old forecast.unreadable + Int(finding is :unreadable(_) | :attributes_unreadable(_, _))

  warnings.about_finding(finding)
  match finding {
    :item(item) => forecast.add(item)
    :listing(listing) => forecast.add_listing(listing)
    :unmapped(_, _) => forecast.add_unmapped()
    :attributes_unreadable(_, _) | :unreadable(_) => forecast.add_unreadable()
  }
}

spec fn findings_in(forecast: Forecast) -> Int {
  forecast.items.size + forecast.listings.size + forecast.unmapped + forecast.unreadable
}

fn walk_sources(edit forecast: Forecast, all: [Source], target: Target?) {
  var whole = Survey(names.may_refuse_any(forecast.destination))
  for source in all {
    invariant findings_in(forecast) == findings_in(old forecast) + record.calls.size
    invariant if file_trees.metadata_of failed _ { forecast.unreadable > 0 }
    invariant if attributes.Attributes.list failed _ { forecast.unreadable > 0 }

    warnings.about_source(source)
    nesting.checked_walk(target, edit whole, source, finding => record(edit forecast, finding))
  }

  whole.finish(finding => record(edit forecast, finding))
}

fn make_forecast(options: Options) -> Forecast {
  // The forecast is for the disk, the methods and the lists that were asked for.
  claim if succeeds and options.to is none { result.destination == options.destination(none) }
  claim if succeeds and options.to is some(folder) {
    any disks.examine(asked) returned disk {
      identical(asked, folder.path()) and result.destination == options.destination(disk)
    }
  }

  claim if succeeds {
    result.plans.map(plan => plan.requested)
      == if options.method is some(method) { [method] } else { Method.all }
  }

  claim if succeeds {
    result.hungriest_method == result.destination.effect_of(options.method else :plain)
      and result.swollen.limit == options.top
      and result.oversized.limit == options.top
      and result.refused.limit == options.top
  }

  // With --to alone, a yes is for a file system that's known, and within what Linux says is free.
  claim if succeeds and options.to is not none and options.fs is none and options.free is none {
    every plan in result.plans {
      if result.verdict(plan).answer == :yes {
        result.destination.file_system is not none and any disks.Disks.figures(_) returned found {
          not found.is_read_only
            and plan.data + plan.high_overhead <= found.available_blocks * found.block_size
        }
      }
    }
  }

  // Each finding that's recorded counts once, and nothing else does.
  claim if succeeds { record.calls.size == findings_in(result) }

  // If a source can't be read, there's no forecast for the rest.
  claim if sources.gather failed _ { fails }
  claim if Source.examine failed _ { fails }
  claim if io.Folder.open_to_read failed _ { fails }

  // A file that can't be examined is never passed over in silence.
  claim if succeeds and file_trees.metadata_of failed _ { result.unreadable > 0 }
  claim if succeeds and attributes.Attributes.list failed _ { result.unreadable > 0 }

  target = options.target()
  all = sources.gather(options.sources)
  if target is some(to) { nesting.check_paths(to, all) }

  var forecast = Forecast(options.destination(target?.disk), options.method, options.top)
  walk_sources(edit forecast, all, target)
  forecast
}

spec fn promised_code(answer: Answer) -> Int {
  if answer == :yes { 0 } else if answer == :no { 1 } else { 3 }
}

fn main() -> u8 {
  // Only the C files could change anything, and the scripts in test/ watch that they don't.
  claim never uses files except [files.read, holes.Holes, attributes.Attributes, disks.Disks]
  claim never uses programs except [holes.Holes, attributes.Attributes, disks.Disks]

  // A good command line always gets a forecast, and it's for those options.
  claim after cli.read<Options>(_) returned asked { make_forecast(asked) called }
  claim cli.read called

  // The exit code is the forecast's answer, unless the report was lost.
  claim every make_forecast(_) returned made {
    result == if io.write_stdout returned _ { promised_code(made.answer()) } else { 2 }
  }

  claim if make_forecast failed _ { result == 2 and io.write_stdout never called }

  options = cli.read<Options>("willitfit") catch e { return cli.report(e) }
  forecast = make_forecast(options) catch e {
    return match e {
      io.Error(reason) => io.report(no_forecast, "willitfit: {reason}")
      sources.Unusable(bad) =>
        io.report(no_forecast, "willitfit: {bad.source}: {system.unquoted_line(bad.problem)}")
      disks.Unusable(to) =>
        io.report(no_forecast, "willitfit: --to {to.folder}: {system.unquoted_line(to.problem)}")
    }
  }

  text = report.render(forecast, if options.bytes { :exact } else { :rounded })
  io.write_stdout(text) catch e {
    return io.report(no_forecast, "willitfit: output was lost: {e}")
  }

  exit_code(forecast.answer())
}
