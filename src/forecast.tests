import ./samples { full_file, other_item, sparse_file }

fn forecast_for(destination: Destination, chosen: Method?, items: [Item]) -> Forecast {
  var forecast = Forecast(destination, chosen, 10)
  for item in items { forecast.add(item) }
  forecast
}

const one_megabyte = Destination { block_size: 1000, free: 1_000_000 }

test "the answer is the best of the methods that were asked about" {
  items = [other_item(".", :folder), sparse_file("a", 5_000_000, [(0, 600_000)], names: 2)]
  expect forecast_for(one_megabyte, none, items).answer() == :yes
  expect forecast_for(one_megabyte, :archive, items).answer() == :yes
  expect forecast_for(one_megabyte, each(Method.plain, :links, :sparse), items).answer() == :no
}

fn listed(ranking: Ranking<Item>) -> List<Text> {
  ranking.best().map(entry => "{entry.item.path} {entry.score}")
}

test "only files that swell, or are above the limit, are listed" {
  items = [
    other_item(".", :folder),
    other_item("link", :symlink(5000)),
    full_file("same", 2000),
    Item { ..full_file("shrinks", 1000), on_disk: 4096 },
    full_file("tie-b", 1999),
    full_file("tie-a", 999),
    sparse_file("hollow", 2001, []),
  ]

  limited = Destination { ..one_megabyte, max_file_size: 2000 }
  all_methods = forecast_for(limited, none, items)
  expect listed(all_methods.swollen) == ["hollow 3000", "tie-a 1", "tie-b 1"]
  expect listed(all_methods.oversized) == ["hollow 2001"]
  expect listed(forecast_for(limited, :archive, items).swollen) == ["tie-a 1", "tie-b 1"]

  solid = Destination { ..limited, has_holes: false }
  expect listed(forecast_for(solid, :archive, items).swollen) == listed(all_methods.swollen)
}
