// Adds up what a tree needs under one copying method, and decides whether that fits.
import system { FileKind }
import ./attributes { Attribute }
import ./blocks { BlockSize, ByteCount }
import ./copying { Item, Method }
import ./file_systems { FileSystem }
import ./overhead

pub type FileCount = Int where 0 <= it, "can't be negative"

pub data Destination {
  file_system: FileSystem? = none,
  has_unknown_file_system: Bool = false,  // It's a real disk, of a kind that may have any limits.
  block_size: BlockSize,
  free: ByteCount,
  max_file_size: i128? = none,   // A limit that's given in blocks can pass 64 bits.
  max_files: FileCount? = none,  // Folders and links count too, since each takes an inode.
  has_holes: Bool = true,
  has_hard_links: Bool = true,
  has_symlinks: Bool = true,
  default_acl_bytes: Size? = none,  // its folder's default access control list
}

pub fn Destination.is_fat(self) -> Bool { @file_system?.is_fat else false }

// Returns what a method amounts to here. A disk without holes fills them in, and says nothing.
pub fn Destination.effect_of(self, method: Method) -> Method {
  claim result.keeps_holes == (method.keeps_holes and @has_holes)
  claim result.keeps_links == method.keeps_links

  if @has_holes { method } else if method.keeps_links { :links } else { :plain }
}

// A disk without hard links doesn't split them, though. The copy fails as it tries to make one.
fn Destination.refuses_links(self, method: Method, item: Item) -> Bool {
  not @has_hard_links and method.keeps_links and item.names > 1
}

// Every method copies a symbolic link as a link.
fn Destination.refuses_symlink(self, item: Item) -> Bool {
  not @has_symlinks and item.kind is :symlink(_)
}

// Returns the attributes that something gets by being made here. A folder has the default list
// twice: as its own, and to hand down.
pub fn Destination.inherited(self, kind: FileKind) -> List<Attribute> {
  value_bytes = @default_acl_bytes else return []
  own = Attribute { name: "system.posix_acl_access".bytes, value_bytes }
  match kind {
    :link => []
    :folder => [own, Attribute { name: "system.posix_acl_default".bytes, value_bytes }]
    else => [own]
  }
}

fn Destination.inherited_by(self, item: Item) -> List<Attribute> {
  @inherited(match item.kind {
    :folder => :folder
    :symlink(_) => :link
    :file(_) | :special => :file
  })
}

fn Destination.high_overhead(self, method: Method, item: Item) -> i128 {
  spec counts_inodes = @file_system is not some(:ext4 | :fat32 | :exfat)
  claim result == overhead.high(method, item, @block_size, counts_inodes, @inherited_by(item))
  claim result >= attribute_values_there(item, self)

  inodes_take_space = @file_system?.inodes_take_space else true
  overhead.high(method, item, @block_size, inodes_take_space, @inherited_by(item))
}

// A tmpfs takes each hard link, and the attributes, out of its limit on files.
const tmpfs_bytes_per_file = 1024
const tmpfs_bytes_per_attribute = 40  // beyond its name and value

fn Destination.inodes_for(self, method: Method, item: Item) -> Int {
  if @file_system == :tmpfs { item.names } else { method.copies(item) }
}

// Returns the bytes of the item's attributes that count toward the limit on files.
fn Destination.charged_bytes(self, method: Method, item: Item) -> i128 {
  claim result >= 0
  claim if @file_system == :tmpfs {
    result == method.copies(item) * item.attributes.sum(it => it.name.size + it.value_bytes + 40)
  }

  if @file_system != :tmpfs { return 0 }
  one_copy = item.attributes.sum(attribute => {
    i128(attribute.name.size) + attribute.value_bytes + tmpfs_bytes_per_attribute
  })

  one_copy * method.copies(item)
}

// It's the file's length that counts, and not the space that it takes.
pub fn Destination.is_too_large(self, item: Item) -> Bool {
  item.kind is :file(map) and @max_file_size is some(limit) and map.size > limit
}

pub type Answer = yes | unsure | no

pub table Verdict  | answer: Answer {
  fits             | :yes
  unknown_limits   | :unsure
  tight            | :unsure  // It fits with the low end of the overhead, but not the high end.
  partly_unseen    | :unsure
  no_room          | :no
  too_many_files   | :no
  names_refused    | :no
  symlinks_refused | :no
  links_refused    | :no
  file_too_large   | :no
}

// Running totals, so that a tree needn't be kept in memory. Sparse files are free to make, so a
// total can pass 64 bits.
pub type Plan {
  pub readonly requested: Method,
  pub readonly method: Method,  // what the requested method amounts to at this destination
  pub readonly destination: Destination,
  pub readonly data: i128 = 0,
  pub readonly low_overhead: i128 = 0,
  pub readonly high_overhead: i128 = 0,
  inodes: i128 = 0,
  charged_bytes: i128 = 0,
  has_oversized_file: Bool = false,
  has_refused_link: Bool = false,
  has_refused_symlink: Bool = false,
  items: ProofOnly<List<Item>> = proof_only([]),
}
  claim @data == @items.sum(item => @method.data_bytes(item, @destination.block_size))
  claim @low_overhead == @items.sum(item => overhead.low(@method, item))
  claim @high_overhead == @items.sum(item => @destination.high_overhead(@method, item))
  claim @inodes == @items.sum(item => @destination.inodes_for(@method, item))
  claim @charged_bytes == @items.sum(item => @destination.charged_bytes(@method, item))
  claim @has_oversized_file == @items.any(item => @destination.is_too_large(item))
  claim @has_refused_link == @items.any(item => @destination.refuses_links(@method, item))
  claim @has_refused_symlink == @items.any(item => @destination.refuses_symlink(item))
  claim @method == @destination.effect_of(@requested)
  claim 0 <= @low_overhead <= @high_overhead
  claim @data >= @items.sum(item => bytes_to_copy(item)) and @inodes >= @items.size
  claim @charged_bytes >= 0
  claim @high_overhead >= @items.sum(item => attribute_values_there(item, @destination))

pub spec fn bytes_to_copy(item: Item) -> Int {
  if item.kind is :file(map) { map.regions.sum(region => region.end - region.start) } else { 0 }
}

// The values of one copy's own attributes, and of the lists that it inherits.
pub spec fn attribute_values_there(item: Item, destination: Destination) -> Int {
  list_bytes = destination.default_acl_bytes else 0
  overhead.value_bytes(item.attributes) + match item.kind {
    :symlink(_) => 0
    :folder => 2 * list_bytes
    else => list_bytes
  }
}

pub fn Plan.new(method: Method, destination: Destination) -> Plan {
  claim result.requested == method and result.destination == destination and result.items.is_empty()

  Plan { requested: method, method: destination.effect_of(method), destination }
}

pub spec fn Plan.holds(self, items: [Item]) -> Bool { @items == items }

pub spec fn Plan.has_added(self, before: Plan, item: Item) -> Bool {
  @items == before.items + [item]
    and @requested == before.requested
    and @destination == before.destination
}

pub fn Plan.add(edit self, item: Item) {
  claim @has_added(old self, item)
  claim @data >= old @data

  @data += @method.data_bytes(item, @destination.block_size)
  @low_overhead += overhead.low(@method, item)
  @high_overhead += @destination.high_overhead(@method, item)
  @inodes += @destination.inodes_for(@method, item)
  @charged_bytes += @destination.charged_bytes(@method, item)
  if @destination.is_too_large(item) { @has_oversized_file = true }
  if @destination.refuses_links(@method, item) { @has_refused_link = true }
  if @destination.refuses_symlink(item) { @has_refused_symlink = true }
  @items = proof_only(@items + [item])
}

// Returns how much of the limit on files the copy takes.
pub fn Plan.files(self) -> i128 {
  claim if @destination.file_system != :tmpfs {
    result == @items.sum(item => @requested.copies(item))
  }

  // On a tmpfs, it's the names and then the fewest KiB that hold all the copied attributes.
  claim if @destination.file_system == :tmpfs {
    0 <= (result - @items.sum(item => item.names)) * 1024 - @charged_bytes < 1024
  }

  @inodes + (@charged_bytes + tmpfs_bytes_per_file - 1) / tmpfs_bytes_per_file
}

pub fn Plan.least_need(self) -> i128 { @data + @low_overhead }

pub fn Plan.most_need(self) -> i128 { @data + @high_overhead }

// `saw_everything` is false if part of the tree couldn't be read, and so wasn't added.
// `stores_every_name` is false if the destination can't store one of the tree's names.
pub fn Plan.verdict(self, saw_everything: Bool, stores_every_name: Bool) -> Verdict {
  spec breaks_size_limit = any item in @items {
    item.kind is :file(map) and @destination.max_file_size is some(limit) and map.size > limit
  }

  spec needs_links = @requested.keeps_links and any item in @items { item.names > 1 }
  spec lacks_links = needs_links and not @destination.has_hard_links
  spec lacks_symlinks = not @destination.has_symlinks
    and any item in @items { item.kind is :symlink(_) }
  spec breaks_a_limit = breaks_size_limit
    or lacks_links
    or lacks_symlinks
    or not stores_every_name
    or (@destination.max_files is some(most) and @files() > most)

  // A file above the size limit fails the plan, whatever the total.
  claim (result == :file_too_large) == breaks_size_limit
  claim (result == :symlinks_refused)
    == (lacks_symlinks and not breaks_size_limit and not lacks_links)
  claim (result == :names_refused)
    == not (stores_every_name or breaks_size_limit or lacks_links or lacks_symlinks)
  claim (result.answer == :no) == (breaks_a_limit or @data + @low_overhead > @destination.free)
  claim (result.answer == :yes)
    == (saw_everything
      and not @destination.has_unknown_file_system
      and not breaks_a_limit
      and @data + @high_overhead <= @destination.free)

  // A tmpfs is never given more names than it has inodes for, even if they're hard links.
  claim if result.answer != :no and @destination.file_system == :tmpfs {
    if @destination.max_files is some(most) { @items.sum(item => item.names) <= most }
  }

  if @has_oversized_file { return :file_too_large }
  if @has_refused_link { return :links_refused }
  if @has_refused_symlink { return :symlinks_refused }
  if not stores_every_name { return :names_refused }
  if @destination.max_files is some(max_files) and @files() > max_files { return :too_many_files }
  if @least_need() > @destination.free { return :no_room }
  if not saw_everything { return :partly_unseen }
  if @most_need() > @destination.free { return :tight }
  if @destination.has_unknown_file_system { :unknown_limits } else { :fits }
}
