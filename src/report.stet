// Writes a forecast for a person to read.
import system
import unicode
import ./copying { Item }
import ./destinations { Destination }
import ./forecast { Forecast }
import ./names { Refusal }
import ./plans { Plan, Verdict }
import ./ranking { Ranking }
import ./sizes { Style }
import ./swelling

pub fn render(forecast: Forecast, style: Style) -> Text {
  var sections: List<Text> = [summary(forecast, style), method_table(forecast, style)]
  if forecast.oversized.offered > 0 { sections.push(oversized_list(forecast.oversized, style)) }
  if forecast.refused.offered > 0 { sections.push(refused_list(forecast.refused)) }
  if forecast.swollen.offered > 0 { sections.push(swollen_list(forecast, style)) }
  sections.join("\n")
}

fn summary(forecast: Forecast, style: Style) -> Text {
  files = forecast.files.with_noun("file", "files")
  folders = forecast.folders.with_noun("folder", "folders")
  var text = "Source:      {files} and {folders}, taking {style.show(forecast.on_disk)}\n"
  if forecast.unmapped > 0 {
    text += "Unmapped:    {forecast.unmapped.with_noun("file", "files")}, counted as full\n"
  }

  if forecast.unreadable > 0 {
    text += "Unreadable:  {forecast.unreadable.with_noun("name", "names")}, so the need may be higher\n"
  }

  text + "Destination: {describe(forecast.destination, style)}\n"
}

fn describe(destination: Destination, style: Style) -> Text {
  var parts = List<Text>()
  if destination.file_system is some(file_system) { parts.push(file_system.name) }
  if destination.has_unknown_file_system { parts.push("unknown file system") }
  parts.push("{style.show(destination.free)} free")
  parts.push("{destination.block_size}-byte blocks")
  if destination.max_file_size is some(size) { parts.push("files up to {style.show(size)}") }
  if destination.max_files is some(count) {
    parts.push("room for {count.with_noun("file", "files")}")
  }

  if not destination.has_holes { parts.push("no holes") }
  if not destination.has_hard_links { parts.push("no hard links") }
  if not destination.has_symlinks { parts.push("no symbolic links") }
  parts.join(", ")
}

fn method_table(forecast: Forecast, style: Style) -> Text {
  var rows: List<List<Text>> = [["Method", "Like", "Holes", "Links", "Data", "Overhead", "Fits?"]]
  for plan in forecast.plans {
    rows.push([
      plan.requested.name,
      plan.requested.example,
      if plan.method.keeps_holes { "kept" } else { "filled" },
      if plan.method.keeps_links { "kept" } else { "split" },
      style.show(plan.data),
      "{style.show(plan.low_overhead)} to {style.show(plan.high_overhead)}",
      explain(plan, forecast.verdict(plan), style),
    ])
  }

  unicode.format_table(rows, [:left, :left, :left, :left, :right, :right])
}

fn explain(plan: Plan, verdict: Verdict, style: Style) -> Text {
  free = plan.destination.free
  reason: Text = match verdict {
    :fits => "{style.show(free - plan.most_need())} to spare"
    :unknown_limits => "the file system is unknown"
    :tight => "it depends on the overhead"
    :partly_unseen => "part of the tree is unreadable"
    :no_room => "{style.show(plan.least_need() - free)} short"
    :too_many_files => "it makes too many files ({plan.files()})"
    :names_refused => "some of it can't be stored"
    :links_refused => "it needs hard links"
    :symlinks_refused => "it needs symbolic links"
    :file_too_large => "a file is too large"
  }

  "{verdict.answer.name}: {reason}"
}

fn oversized_list(oversized: Ranking<Item>, style: Style) -> Text {
  var rows: List<List<Text>> = [["Size", "File"]]
  for entry in oversized.best() { rows.push([style.show(entry.score), entry.item.path]) }
  titled_list("Above the size limit", :files, oversized.offered, rows, [:right])
}

fn refused_list(refused: Ranking<Refusal>) -> Text {
  var rows: List<List<Text>> = [["Why", "Name"]]
  for entry in refused.best() {
    rows.push([entry.item.reason.text, system.decode_file_name(entry.item.path)])
  }

  titled_list("Can't be stored", :names, refused.offered, rows, [])
}

fn swollen_list(forecast: Forecast, style: Style) -> Text {
  method = forecast.hungriest_method
  var rows: List<List<Text>> = [["Growth", "Here", "There", "Why", "File"]]
  for entry in forecast.swollen.best() {
    causes = swelling.causes(method, entry.item, forecast.destination.block_size)
    rows.push([
      style.show(entry.score),
      style.show(entry.item.on_disk),
      style.show(entry.item.on_disk + entry.score),
      causes.map(cause => cause.text).join(", "),
      entry.item.path,
    ])
  }

  title = "Swelling under {method.name}"
  titled_list(title, :files, forecast.swollen.offered, rows, [:right, :right, :right])
}

table Counted | singular: Str | chosen: Str {
  files       | "file"        | "top"
  names       | "name"        | "first"
}

// The first row is the heading. format_table makes control characters in a name safe to show.
fn titled_list(
  title: Str,
  counted: Counted,
  total: Int,
  rows: [List<Text>],
  alignments: [unicode.Align],
) -> Text {
  shown = rows.size - 1
  count = total.with_noun(counted.singular, counted.name)
  if shown == 0 { return "{title}: {count}\n" }
  scope: Text = if shown < total { "the {counted.chosen} {shown} of {count}" } else { count }
  "{title}: {scope}\n" + unicode.format_table(rows, alignments)
}
