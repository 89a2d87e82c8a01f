// Writes a forecast for a person to read.
import unicode
import ./forecast { Forecast }
import ./plans { Destination, Plan, Verdict }
import ./sizes { Style }

pub fn render(forecast: Forecast, style: Style) -> Text {
  [summary(forecast, style), method_table(forecast, style)].join("\n")
}

fn summary(forecast: Forecast, style: Style) -> Text {
  files = forecast.files.with_noun("file", "files")
  folders = forecast.folders.with_noun("folder", "folders")
  var text = "Source:      {files} and {folders}, taking {style.show(forecast.on_disk)}\n"
  if forecast.unmapped > 0 {
    text += "Unmapped:    {forecast.unmapped.with_noun("file", "files")}, counted as full\n"
  }

  if forecast.unreadable > 0 {
    text += "Unreadable:  {forecast.unreadable.with_noun("name", "names")}, so the need may be higher\n"
  }

  text + "Destination: {describe(forecast.destination, style)}\n"
}

fn describe(destination: Destination, style: Style) -> Text {
  var parts: List<Text> = [
    "{style.show(destination.free)} free",
    "{destination.block_size}-byte blocks",
  ]

  if destination.max_file_size is some(size) { parts.push("files up to {style.show(size)}") }
  if destination.max_files is some(count) {
    parts.push("room for {count.with_noun("file", "files")}")
  }

  parts.join(", ")
}

fn method_table(forecast: Forecast, style: Style) -> Text {
  var rows: List<List<Text>> = [["Method", "Like", "Holes", "Links", "Data", "Overhead", "Fits?"]]
  for plan in forecast.plans {
    rows.push([
      plan.method.name,
      plan.method.example,
      if plan.method.keeps_holes { "kept" } else { "filled" },
      if plan.method.keeps_links { "kept" } else { "split" },
      style.show(plan.data),
      "{style.show(plan.low_overhead)} to {style.show(plan.high_overhead)}",
      explain(plan, forecast.verdict(plan), style),
    ])
  }

  unicode.format_table(rows, [:left, :left, :left, :left, :right, :right])
}

fn explain(plan: Plan, verdict: Verdict, style: Style) -> Text {
  free = plan.destination.free
  reason: Text = match verdict {
    :fits => "{style.show(free - plan.most_need())} to spare"
    :tight => "it depends on the overhead"
    :partly_unseen => "part of the tree is unreadable"
    :no_room => "{style.show(plan.least_need() - free)} short"
    :too_many_files => "it makes too many files ({plan.files})"
    :file_too_large => "a file is too large"
  }

  "{verdict.answer.name}: {reason}"
}
