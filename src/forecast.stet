// All that's learned from one walk: a plan for each method, and what the source holds.
import ./attribute_costs
import ./copying { Item, Method }
import ./destinations { Destination, FileCount }
import ./names { Listing, Refusal }
import ./plans { Answer, Naming, Plan, Verdict, bytes_to_copy }
import ./ranking { Entry, Ranking }
import ./swelling

pub type Forecast {
  pub readonly destination: Destination,
  pub readonly plans: List<Plan>,
  pub readonly hungriest_method: Method,
  pub readonly swollen: Ranking<Item>,     // by growth under `hungriest_method`
  pub readonly oversized: Ranking<Item>,   // by size
  pub readonly refused: Ranking<Refusal>,  // They all score 0, and so go by path.
  pub readonly folders: Int = 0,
  pub readonly files: Int = 0,  // all but the folders, with each hard link counted
  pub readonly on_disk: i128 = 0,
  pub readonly unmapped: Size = 0,
  pub readonly unreadable: Size = 0,
  pub readonly items: ProofOnly<List<Item>> = proof_only([]),
  pub readonly listings: ProofOnly<List<Listing>> = proof_only([]),
}
  claim @files == @items.sum(item => if item.kind is :folder { 0 } else { item.names })
  claim @folders == @items.count(item => item.kind is :folder)
  claim @on_disk == @items.sum(item => item.on_disk)

  // Every plan is for this destination, and holds all that was found and nothing else.
  claim every plan in @plans { plan.destination == @destination and plan.holds(@items) }

  // Each list is chosen from just the files that belong in it, with their true growth or size.
  claim @swollen.offers
    == @items.flat_map(item => if_swollen(item, @hungriest_method, @destination))
  claim @oversized.offers == @items.flat_map(item => if_oversized(item, @destination))
  claim @refused.offers
    == @listings.flat_map(listing => as_entries(names.refused_in(listing, @destination)))

  claim if @refused.offered == 0 {
    every listing in @listings { names.loses_nothing(listing, @destination) }
  }

spec fn if_swollen(item: Item, method: Method, destination: Destination) -> [Entry<Item>] {
  growth = swelling.growth(method, item, destination.block_size)
  if growth > 0 { [Entry { score: growth, item }] } else { [] }
}

spec fn if_oversized(item: Item, destination: Destination) -> [Entry<Item>] {
  :file(map) = item.kind else return []
  limit = destination.max_file_size else return []
  if map.size > limit { [Entry { score: map.size, item }] } else { [] }
}

spec fn as_entries(refusals: [Refusal]) -> [Entry<Refusal>] {
  refusals.map(refusal => Entry { score: 0, item: refusal })
}

// Judges the chosen method, or else all of them. `top` is how many files each list names.
pub fn Forecast.new(destination: Destination, chosen: Method?, top: FileCount) -> Forecast {
  claim result.destination == destination
  claim result.plans.map(plan => plan.requested) == match chosen {
    some(method) => [method]
    none => [:plain, :links, :sparse, :archive]
  }

  claim result.hungriest_method == result.plans[0].method
  claim result.swollen.limit == top
    and result.oversized.limit == top
    and result.refused.limit == top
  claim result.listings.is_empty()
  claim result.items.is_empty() and result.unmapped == 0 and result.unreadable == 0
  claim every plan in result.plans { plan.most_need() == 0 and plan.files() == 0 }

  methods: List<Method> = if chosen is some(method) { [method] } else { Method.all }
  Forecast {
    destination,
    plans: methods.map(method => Plan(method, destination)),
    hungriest_method: destination.effect_of(chosen else :plain),
    swollen: Ranking(top),
    oversized: Ranking(top),
    refused: Ranking(top),
  }
}

pub fn Forecast.add(edit self, item: Item) {
  // No plan misses an item.
  claim @plans.size == old @plans.size
  claim every at, plan in @plans { plan.has_added((old @plans)[at], item) }
  claim @items == old @items + [item]
  claim @unreadable == old @unreadable and @unmapped == old @unmapped
  claim @destination == old @destination and @hungriest_method == old @hungriest_method
  claim @swollen.limit == old @swollen.limit and @oversized.limit == old @oversized.limit
  claim @listings == old @listings and @refused.limit == old @refused.limit

  @items = proof_only(@items + [item])
  for edit plan in @plans { plan.add(item) }
  if item.kind is :folder { @folders += 1 } else { @files += item.names }
  @on_disk += item.on_disk

  growth = swelling.growth(@hungriest_method, item, @destination.block_size)
  if growth > 0 { @swollen.offer(growth, item) }
  if item.kind is :file(map) and @destination.is_too_large(item) {
    @oversized.offer(map.size, item)
  }
}

pub fn Forecast.add_listing(edit self, listing: Listing) {
  claim @listings == old @listings + [listing] and @refused.limit == old @refused.limit
  claim identical(self, Forecast { ..old self, listings: @listings, refused: @refused })

  @listings = proof_only(@listings + [listing])
  offer_all(edit @refused, listing.refusals(@destination))
}

fn offer_all(edit refused: Ranking<Refusal>, refusals: [Refusal]) {
  claim refused.offers == old refused.offers + as_entries(refusals)

  for refusal in refusals { refused.offer(0, refusal) }
}

pub fn Forecast.add_unmapped(edit self) {
  claim identical(self, Forecast { ..old self, unmapped: old @unmapped + 1 })

  @unmapped += 1
}

pub fn Forecast.add_unreadable(edit self) {
  claim identical(self, Forecast { ..old self, unreadable: old @unreadable + 1 })

  @unreadable += 1
}

pub fn Forecast.verdict(self, plan: Plan) -> Verdict {
  spec naming = if @refused.offered == 0 { Naming.all_stored } else { :some_refused }
  spec if_all_seen = plan.verdict(:all_seen, naming).answer

  // An unreadable name takes away a yes, and changes nothing else.
  claim (result.answer == :yes) == (@unreadable == 0 and if_all_seen == :yes)
  claim (result.answer == :no) == (if_all_seen == :no)

  plan.verdict(
    if @unreadable == 0 { :all_seen } else { :some_unseen },
    if @refused.offered == 0 { :all_stored } else { :some_refused },
  )
}

// Returns the best answer that any of the methods gets.
pub fn Forecast.answer(self) -> Answer {
  claim (result == :yes) == any plan in @plans { @verdict(plan) == :fits }
  claim (result == :no) == every plan in @plans { @verdict(plan).answer == :no }

  // Nobody starts a copy on the strength of a tree that was only partly seen.
  claim if @unreadable > 0 { result != :yes }

  // Nor is anyone told yes if their bytes, their attributes, the lists that they inherit or their
  // files are more than the disk can take.
  claim if result == :yes {
    @items.sum(item => bytes_to_copy(item))
        + @items.sum(item => attribute_costs.value_bytes_there(item, @destination))
      <= @destination.free
  }

  claim if result == :yes and @destination.max_files is some(most) { @items.size <= most }
  claim if result == :yes and @destination.max_file_size is some(limit) {
    not any item in @items { item.kind is :file(map) and map.size > limit }
  }

  // Nor if the tree has a symbolic link, and the disk has none.
  claim if result == :yes and not @destination.has_symlinks {
    not any item in @items { item.kind is :symlink(_) }
  }

  // Nor if the disk would lose a name, or there's no telling whether it would.
  claim if result == :yes {
    every listing in @listings { names.loses_nothing(listing, @destination) }
  }

  claim if @destination.has_unknown_file_system { result != :yes }
  claim if @refused.offered > 0 { result == :no }

  if @plans.any(plan => @verdict(plan).answer == :yes) { return :yes }
  if @plans.any(plan => @verdict(plan).answer == :unsure) { :unsure } else { :no }
}
