import ./attributes { Attribute }
import ./samples { attribute, full_file, other_item, sparse_file }

fn plan_for(method: Method, destination: Destination, items: [Item]) -> Plan {
  var plan = Plan(method, destination)
  for item in items { plan.add(item) }
  plan
}

const roomy = Destination { block_size: 4096, free: 1 << 50 }

test "the verdict changes exactly at the two ends of the range" {
  items = [full_file("a", 5000), full_file("b", 1)]
  plan = plan_for(:plain, roomy, items)
  expect plan.data == 3 * 4096

  least = Int(plan.least_need())
  most = Int(plan.most_need())
  (free, verdict) = each(
    (least - 1, Verdict.no_room),
    (least, Verdict.tight),
    (most - 1, Verdict.tight),
    (most, Verdict.fits),
  )

  expect plan_for(:plain, Destination { ..roomy, free }, items).verdict(:all_seen, :all_stored)
    == verdict
}

test "a file above the size limit fails every plan, even if it's all holes" {
  method = each(Method.all)
  limited = Destination { ..roomy, max_file_size: 1000 }
  expect plan_for(method, limited, [sparse_file("a", 1000, [])]).verdict(:all_seen, :all_stored)
    == :fits
  expect plan_for(method, limited, [sparse_file("a", 1001, []), full_file("b", 1)])
      .verdict(each(Coverage.all), :all_stored)
    == :file_too_large
}

test "hard links that are split count against the limit on files" {
  limited = Destination { ..roomy, max_files: 2 }
  items = [other_item("top", :folder), full_file("a", 1, names: 2)]
  expect plan_for(:links, limited, items).verdict(:all_seen, :all_stored) == :fits
  expect plan_for(:plain, limited, items).verdict(:all_seen, :all_stored) == :too_many_files
}

test "a tree that was only partly seen may fail, but never fits" {
  items = [full_file("a", 1)]
  expect plan_for(:plain, roomy, items).verdict(:some_unseen, :all_stored) == :partly_unseen
  expect plan_for(:plain, Destination { ..roomy, free: 0 }, items)
      .verdict(:some_unseen, :all_stored)
    == :no_room
}

test "a disk without holes fills them, whatever the method" {
  solid = Destination { ..roomy, has_holes: false }
  items = [sparse_file("a", 8192, [], names: 2)]
  expect plan_for(:sparse, solid, items).data == 16384
  expect plan_for(:archive, solid, items).data == 8192
}

test "a disk without hard links fails only a copy that would make one" {
  unlinked = Destination { ..roomy, has_hard_links: false }
  expect plan_for(:archive, unlinked, [full_file("a", 1, names: 2)]).verdict(:all_seen, :all_stored)
    == :links_refused
  expect plan_for(:sparse, unlinked, [full_file("a", 1, names: 2)]).verdict(:all_seen, :all_stored)
    == :fits
  expect plan_for(:archive, unlinked, [full_file("a", 1)]).verdict(:all_seen, :all_stored) == :fits
}

test "a symbolic link fails every method on a disk without them, after size and hard links" {
  method = each(Method.all)
  coverage = each(Coverage.all)
  items = [other_item("link", :symlink(1)), full_file("a", 10, names: 2)]
  full = Destination { ..roomy, has_symlinks: false, free: 0, max_files: 0 }
  expect plan_for(method, full, items).verdict(coverage, :all_stored) == :symlinks_refused
  expect plan_for(method, Destination { ..full, max_file_size: 9 }, items)
      .verdict(coverage, :all_stored)
    == :file_too_large
  expect plan_for(method, Destination { ..full, has_hard_links: false }, items)
      .verdict(coverage, :all_stored)
    == if method.keeps_links { :links_refused } else { :symlinks_refused }
}

test "a name that can't be stored fails every method, after symbolic links and before the rest" {
  method = each(Method.all)
  coverage = each(Coverage.all)
  items = [other_item("link", :symlink(1))]
  disk = each(roomy, Destination { ..roomy, free: 0, max_files: 0 })
  expect plan_for(method, disk, items).verdict(coverage, :some_refused) == :names_refused

  without_symlinks = Destination { ..disk, has_symlinks: false }
  expect plan_for(method, without_symlinks, items).verdict(coverage, :some_refused)
    == :symlinks_refused
}

test "each copy inherits a default list, a folder twice and a symbolic link never" {
  method = each(Method.all)
  (item, list_bytes, blocks_each) = each(
    (full_file("a", 1, names: 3), 52, 0),
    (full_file("a", 1, names: 3), 60, 1),
    (other_item("pipe", :special), 60, 1),
    (other_item("top", :folder), 28, 1),
    (other_item("link", :symlink(1)), 1000, 0),
  )

  bare = plan_for(method, roomy, [item])
  plan = plan_for(method, Destination { ..roomy, default_acl_bytes: list_bytes }, [item])
  expect plan.most_need() - bare.most_need() == blocks_each * 4096 * method.copies(item)
  expect plan.least_need() == bare.least_need()
}

test "a tmpfs counts each name, and the copied attributes rounded up over the whole copy" {
  (method, value_bytes, files) = each(
    (Method.archive, 466, 5),
    (Method.links, 467, 6),
    (Method.plain, 466, 6),
    (Method.sparse, 467, 7),
  )

  attributes: List<Attribute> = [attribute("user.a", value_bytes)]
  items = [full_file("a", 0), full_file("b", 0, names: 3)].map(item => Item { ..item, attributes })
  tmpfs = Destination { ..roomy, file_system: :tmpfs, default_acl_bytes: each<Size?>(none, 44) }
  expect plan_for(method, tmpfs, items).files() == files
}
