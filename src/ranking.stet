// Keeps the few items with the highest scores, out of any number.
import ./copying { Item }

pub data Entry { score: i128, item: Item }

pub type Ranking { limit: Int, pub readonly offered: Int = 0, kept: List<Entry> = [] }

pub fn Ranking.new(limit: Int) -> Ranking { Ranking { limit } }

pub fn Ranking.offer(edit self, score: i128, item: Item) {
  @offered += 1
  @kept.push(Entry { score, item })

  // Trimming only when the list has doubled keeps this quick for any limit.
  if @kept.size / 2 > @limit { keep_best(edit @kept, @limit) }
}

// Returns the best entries, highest first. A tie goes by path.
pub fn Ranking.best(self) -> List<Entry> {
  var entries = @kept
  keep_best(edit entries, @limit)
  entries
}

fn keep_best(edit entries: List<Entry>, limit: Int) {
  entries.sort_by(entry => (-entry.score, entry.item.path[..]))
  entries.truncate(limit)
}
