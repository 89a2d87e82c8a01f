import ./samples { other_item, sparse_file }

fn forecast_for(destination: Destination, chosen: Method?, items: [Item]) -> Forecast {
  var forecast = Forecast(destination, chosen, 10)
  for item in items { forecast.add(item) }
  forecast
}

const one_megabyte = Destination { block_size: 1000, free: 1_000_000 }

test "the answer is the best of the methods that were asked about" {
  items = [other_item(".", :folder), sparse_file("a", 5_000_000, [(0, 600_000)], names: 2)]
  expect forecast_for(one_megabyte, none, items).answer() == :yes
  expect forecast_for(one_megabyte, :archive, items).answer() == :yes
  expect forecast_for(one_megabyte, each(Method.plain, :links, :sparse), items).answer() == :no
}
