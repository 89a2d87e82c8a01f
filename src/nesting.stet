// The rule that the --to folder isn't a source, and doesn't lie below one. It takes two checks:
// - Comparing paths misses a folder that's mounted in two places, since that has two paths.
// - The walk misses one that's inside a folder that it may not list.
import cli
import io
import ./disks { Disk }
import ./sources { Source }
import ./survey { Finding, Survey }

// The folder that --to names, and what was read of its disk.
pub data Target { folder: cli.File, disk: Disk }

// This check comes first, since it needn't wait for a walk.
pub fn check_paths(target: Target, all: [Source]) {
  for source in all {
    if source.kind == :folder and io.is_within(target.folder.path(), source.path) {
      fail copied_into_itself(target, source)
    }
  }
}

// Walks `source`, and then fails if the walk met the target.
pub fn checked_walk(target: Target?, edit whole: Survey, source: Source, report: fn(Finding)) {
  var has_met_it = false
  whole.walk(source, finding => {
    if finding is :item(item) and item.identity == target?.disk.folder_identity {
      has_met_it = true
    }

    report(finding)
  })

  if has_met_it and target is some(met) { fail copied_into_itself(met, source) }
}

fn copied_into_itself(target: Target, source: Source) -> disks.Unusable {
  problem = "the source {source.path.display()} can't be copied into itself"
  disks.Unusable { folder: target.folder.text(), problem }
}
