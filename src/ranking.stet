// Keeps the few items with the highest scores, out of any number.

// Something that a list names.
pub trait Listed: Copy + Equal + Owned { path_bytes(self) -> [u8] }

pub data Entry<T> { score: i128, item: T }

pub type Limit = Int where 0 <= it

// The higher score goes first, and a tie goes by path.
pub spec fn outranks<T: Listed>(a: Entry<T>, b: Entry<T>) -> Bool {
  a.score > b.score or (a.score == b.score and a.item.path_bytes() < b.item.path_bytes())
}

// Whether `best` is the highest `limit` of `entries`, in order.
pub spec fn is_top<T: Listed>(best: [Entry<T>], entries: [Entry<T>], limit: Int) -> Bool {
  best.size == min(limit, entries.size)
    and best.sorted((a, b) => outranks(a, b))
    and is_drawn_from(best, entries)
    and every entry in entries {
      if is_left_out(entry, best, entries) {
        not any chosen in best { outranks(entry, chosen) }
      }
    }
}

spec fn is_drawn_from<T: Listed>(some_entries: [Entry<T>], entries: [Entry<T>]) -> Bool {
  every entry: Entry<T> { some_entries.count_of(entry) <= entries.count_of(entry) }
}

spec fn is_left_out<T: Listed>(
  entry: Entry<T>,
  some_entries: [Entry<T>],
  entries: [Entry<T>],
) -> Bool {
  some_entries.count_of(entry) < entries.count_of(entry)
}

// Returns the number of entries that rank at least as high as `entry`.
spec fn rivals<T: Listed>(entry: Entry<T>, entries: [Entry<T>]) -> Int {
  entries.count(other => not outranks(entry, other))
}

pub type Ranking<T: Listed> {
  pub readonly limit: Limit,
  pub readonly offered: Int = 0,
  kept: List<Entry<T>> = [],
  pub readonly offers: ProofOnly<List<Entry<T>>> = proof_only([]),
}
  claim @offered == @offers.size
  claim min(@limit, @offered) <= @kept.size <= @offered
  claim is_drawn_from(@kept, @offers)

  // An entry is only dropped once there are enough others that are as good.
  claim every entry: Entry<T> {
    if is_left_out(entry, @kept, @offers) { rivals(entry, @kept) >= @limit }
  }

pub fn Ranking.new(limit: Limit) -> Ranking<T> {
  claim result.limit == limit and result.offers.is_empty()

  Ranking { limit }
}

pub fn Ranking.offer(edit self, score: i128, item: T) {
  claim @offers == old @offers + [Entry { score, item }] and @limit == old @limit

  @offered += 1
  @kept.push(Entry { score, item })
  @offers = proof_only(@offers + [Entry { score, item }])

  // Trimming only when the list has doubled keeps this quick for any limit.
  if @kept.size / 2 > @limit { keep_best(edit @kept, @limit) }
}

// Returns the best entries, highest first. A tie goes by path.
pub fn Ranking.best(self) -> List<Entry<T>> {
  claim is_top(result, @offers, @limit)

  var entries = @kept
  keep_best(edit entries, @limit)
  entries
}

fn keep_best<T: Listed>(edit entries: List<Entry<T>>, limit: Limit) {
  claim entries.size == min(limit, old entries.size)
  claim entries.sorted((a, b) => outranks(a, b))
  claim is_drawn_from(entries, old entries)
  claim every entry: Entry<T> {
    if is_left_out(entry, entries, old entries) or rivals(entry, old entries) >= limit {
      rivals(entry, entries) == limit
    }
  }

  entries.sort_by(entry => (-entry.score, entry.item.path_bytes()))
  spec all = entries
  entries.truncate(limit)
  prove every entry: Entry<T> {
    if is_left_out(entry, entries, all) or rivals(entry, all) >= limit {
      rivals(entry, entries) == limit
    }
  } by {
    rivals_come_first(entry, all, limit)
  }
}

// In a sorted list an entry's rivals are at the front, so cutting off the end keeps enough of them.
proof fn rivals_come_first<T: Listed>(entry: Entry<T>, all: [Entry<T>], limit: Int) {
  require all.sorted((a, b) => outranks(a, b)), 0 <= limit

  spec first = all[..min(limit, all.size)]
  claim first.count_of(entry) <= all.count_of(entry)
  claim if is_left_out(entry, first, all) or rivals(entry, all) >= limit {
    rivals(entry, first) == limit
  }
}
