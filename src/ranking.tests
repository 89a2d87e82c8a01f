import ./copying { Item }
import ./samples { full_file }

type Few = Int where 0 <= it <= 4

test "matches picking the best that's left, over and over" (scores: List<Few>, limit: Few) {
  var ranking = Ranking<Item>(limit)

  // The later paths sort first, so the order of arrival can't settle a tie by luck.
  paths = List.filled_by(scores.size, at => (scores.size - at).zero_pad(6))
  for at, score in scores { ranking.offer(score, full_file(paths[at], 1)) }

  var expected = List<Text>()
  for score in reverse 0..5 {
    for at, path in reverse paths {
      if scores[at] == score and expected.size < limit { expected.push(path) }
    }
  }

  expect ranking.best().map(entry => entry.item.path) == expected
  expect ranking.offered == scores.size
}
