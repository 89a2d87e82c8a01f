// Adds up what a tree needs under one copying method, and decides whether that fits.
import ./attribute_costs { value_bytes_there }
import ./copying { Item, Method }
import ./destinations { Destination }
import ./overhead

pub type Answer = yes | unsure | no

pub table Verdict  | answer: Answer {
  fits             | :yes
  unknown_limits   | :unsure
  tight            | :unsure  // It fits with the low end of the overhead, but not the high end.
  partly_unseen    | :unsure
  no_room          | :no
  too_many_files   | :no
  names_refused    | :no
  symlinks_refused | :no
  links_refused    | :no
  file_too_large   | :no
}

// Running totals, so that a tree needn't be kept in memory. Sparse files are free to make, so a
// total can pass 64 bits.
pub type Plan {
  pub readonly requested: Method,
  pub readonly method: Method,  // what the requested method amounts to at this destination
  pub readonly destination: Destination,
  pub readonly data: i128 = 0,
  pub readonly low_overhead: i128 = 0,
  pub readonly high_overhead: i128 = 0,
  inodes: i128 = 0,
  bytes_toward_file_limit: i128 = 0,  // attributes, on a tmpfs
  has_oversized_file: Bool = false,
  has_refused_link: Bool = false,
  has_refused_symlink: Bool = false,
  items: ProofOnly<List<Item>> = proof_only([]),
}
  claim @data == @items.sum(item => @method.data_bytes(item, @destination.block_size))
  claim @low_overhead == @items.sum(item => overhead.low(@method, item))
  claim @high_overhead == @items.sum(item => overhead.high(@method, item, @destination))
  claim @inodes == @items.sum(item => @destination.inodes_for(@method, item))
  claim @bytes_toward_file_limit
    == @items.sum(item => attribute_costs.bytes_toward_file_limit(@method, item, @destination))
  claim @has_oversized_file == @items.any(item => @destination.is_too_large(item))
  claim @has_refused_link == @items.any(item => @destination.refuses_links(@method, item))
  claim @has_refused_symlink == @items.any(item => @destination.refuses_symlink(item))
  claim @method == @destination.effect_of(@requested)
  claim 0 <= @low_overhead <= @high_overhead
  claim @data >= @items.sum(item => bytes_to_copy(item)) and @inodes >= @items.size
  claim @bytes_toward_file_limit >= 0
  claim @high_overhead >= @items.sum(item => value_bytes_there(item, @destination))

pub spec fn bytes_to_copy(item: Item) -> Int {
  if item.kind is :file(map) { map.regions.sum(region => region.end - region.start) } else { 0 }
}

pub fn Plan.new(method: Method, destination: Destination) -> Plan {
  claim result.requested == method and result.destination == destination and result.items.is_empty()

  Plan { requested: method, method: destination.effect_of(method), destination }
}

pub spec fn Plan.holds(self, items: [Item]) -> Bool { @items == items }

pub spec fn Plan.has_added(self, before: Plan, item: Item) -> Bool {
  @items == before.items + [item]
    and @requested == before.requested
    and @destination == before.destination
}

pub fn Plan.add(edit self, item: Item) {
  claim @has_added(old self, item)
  claim @data >= old @data

  @data += @method.data_bytes(item, @destination.block_size)
  @low_overhead += overhead.low(@method, item)
  @high_overhead += overhead.high(@method, item, @destination)
  @inodes += @destination.inodes_for(@method, item)
  @bytes_toward_file_limit += attribute_costs.bytes_toward_file_limit(@method, item, @destination)
  if @destination.is_too_large(item) { @has_oversized_file = true }
  if @destination.refuses_links(@method, item) { @has_refused_link = true }
  if @destination.refuses_symlink(item) { @has_refused_symlink = true }
  @items = proof_only(@items + [item])
}

// Returns how much of the limit on files the copy takes.
pub fn Plan.files(self) -> i128 {
  claim if @destination.file_system != :tmpfs {
    result == @items.sum(item => @requested.copies(item))
  }

  // On a tmpfs, it's the names and then the fewest KiB that hold all the copied attributes.
  claim if @destination.file_system == :tmpfs {
    0 <= (result - @items.sum(item => item.names)) * 1024 - @bytes_toward_file_limit < 1024
  }

  @inodes + attribute_costs.as_files(@bytes_toward_file_limit)
}

pub fn Plan.least_need(self) -> i128 { @data + @low_overhead }

pub fn Plan.most_need(self) -> i128 { @data + @high_overhead }

// Whatever couldn't be read wasn't added to a plan.
pub type Coverage = all_seen | some_unseen

// Whether the destination can store the tree's names.
pub type Naming = all_stored | some_refused

pub fn Plan.verdict(self, coverage: Coverage, naming: Naming) -> Verdict {
  spec saw_everything = coverage == :all_seen
  spec stores_every_name = naming == :all_stored
  spec breaks_size_limit = any item in @items {
    item.kind is :file(map) and @destination.max_file_size is some(limit) and map.size > limit
  }

  spec needs_links = @requested.keeps_links and any item in @items { item.names > 1 }
  spec lacks_links = needs_links and not @destination.has_hard_links
  spec lacks_symlinks = not @destination.has_symlinks
    and any item in @items { item.kind is :symlink(_) }
  spec breaks_a_limit = breaks_size_limit
    or lacks_links
    or lacks_symlinks
    or not stores_every_name
    or (@destination.max_files is some(most) and @files() > most)

  // A file above the size limit fails the plan, whatever the total.
  claim (result == :file_too_large) == breaks_size_limit
  claim (result == :symlinks_refused)
    == (lacks_symlinks and not breaks_size_limit and not lacks_links)
  claim (result == :names_refused)
    == not (stores_every_name or breaks_size_limit or lacks_links or lacks_symlinks)
  claim (result.answer == :no) == (breaks_a_limit or @data + @low_overhead > @destination.free)
  claim (result.answer == :yes)
    == (saw_everything
      and not @destination.has_unknown_file_system
      and not breaks_a_limit
      and @data + @high_overhead <= @destination.free)

  // A tmpfs is never given more names than it has inodes for, even if they're hard links.
  claim if result.answer != :no and @destination.file_system == :tmpfs {
    if @destination.max_files is some(most) { @items.sum(item => item.names) <= most }
  }

  if @has_oversized_file { return :file_too_large }
  if @has_refused_link { return :links_refused }
  if @has_refused_symlink { return :symlinks_refused }
  if naming == :some_refused { return :names_refused }
  if @destination.max_files is some(max_files) and @files() > max_files { return :too_many_files }
  if @least_need() > @destination.free { return :no_room }
  if coverage == :some_unseen { return :partly_unseen }
  if @most_need() > @destination.free { return :tight }
  if @destination.has_unknown_file_system { :unknown_limits } else { :fits }
}
