// All that's learned from one walk: a plan for each method, and what the source holds.
import ./copying { Item, Method }
import ./plans { Answer, Destination, FileCount, Plan, Verdict }
import ./ranking { Ranking }
import ./swelling

pub type Forecast {
  pub readonly destination: Destination,
  pub readonly plans: List<Plan>,
  pub readonly hungriest_method: Method,
  pub readonly swollen: Ranking,    // by growth under `hungriest_method`
  pub readonly oversized: Ranking,  // by size
  pub readonly folders: Int = 0,
  pub readonly files: Int = 0,  // all but the folders, with each hard link counted
  pub readonly on_disk: i128 = 0,
  pub readonly unmapped: Size = 0,
  pub readonly unreadable: Size = 0,
}

// Judges the chosen method, or else all of them. `top` is how many files each list names.
pub fn Forecast.new(destination: Destination, chosen: Method?, top: FileCount) -> Forecast {
  methods: List<Method> = if chosen is some(method) { [method] } else { Method.all }
  Forecast {
    destination,
    plans: methods.map(method => Plan(method, destination)),
    hungriest_method: destination.effect_of(chosen else :plain),
    swollen: Ranking(top),
    oversized: Ranking(top),
  }
}

pub fn Forecast.add(edit self, item: Item) {
  // No plan misses an item.
  claim @plans.size == old @plans.size
  claim every at, plan in @plans { plan.has_added((old @plans)[at], item) }
  claim @unreadable == old @unreadable

  for edit plan in @plans { plan.add(item) }
  if item.kind is :folder { @folders += 1 } else { @files += item.names }
  @on_disk += item.on_disk

  growth = swelling.growth(@hungriest_method, item, @destination.block_size)
  if growth > 0 { @swollen.offer(growth, item) }
  if item.kind is :file(map) and @destination.is_too_large(item) {
    @oversized.offer(map.size, item)
  }
}

pub fn Forecast.add_unmapped(edit self) { @unmapped += 1 }

pub fn Forecast.add_unreadable(edit self) {
  claim @unreadable > 0

  @unreadable += 1
}

pub fn Forecast.verdict(self, plan: Plan) -> Verdict { plan.verdict(@unreadable == 0) }

// Returns the best answer that any of the methods gets.
pub fn Forecast.answer(self) -> Answer {
  claim (result == :yes) == any plan in @plans { @verdict(plan) == :fits }
  claim (result == :no) == every plan in @plans { @verdict(plan).answer == :no }

  // Nobody starts a copy on the strength of a tree that was only partly seen.
  claim if @unreadable > 0 { result != :yes }

  if @plans.any(plan => @verdict(plan).answer == :yes) { return :yes }
  if @plans.any(plan => @verdict(plan).answer == :unsure) { :unsure } else { :no }
}
