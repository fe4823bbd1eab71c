// Writes a meter's findings for a person to read.
import printf
import ./key_meter { Displaced, Item, KeyMeter }
import ./measures/count { Count }
import ./measures/profile { Profile }
import ./measures/runs { RunCounts }
import ./measures/share { Share }
import ./results { BySource, Late, SourceRow }
import ./time_meter { TimeMeter }
import ./timestamp { Timestamp }
import ./units { Rounding }

const percentiles: List<Share> = [0.5, 0.9, 0.99, 1]

pub fn of_keys<K: Ordered + Copy + Owned + Shown>(meter: KeyMeter<K>, share: Share) -> Text {
  join_sections([
    section("Profile", profile_lines(meter.profile())),
    section("Most displaced", meter.most_displaced().map(displaced_line)),
    section("To catch {percent(share)}", [capacity_line(meter.capacity_for(share))]),
  ])
}

pub fn of_times<T: Timestamp>(meter: TimeMeter<T>, share: Share, unit: T.Span) -> Text {
  spread = percentiles.map(part => {
    "{percent(part)} within {wait<T>(meter.suggest(part).delay, unit)}"
  })

  suggestion = meter.suggest(share)
  settings = [
    delay_line<T>("delay", suggestion.delay, suggestion.caught, suggestion.items, unit),
    capacity_line(suggestion.capacity),
  ]

  join_sections([
    unit_line<T>(unit),
    section("Profile", profile_lines(meter.profile()) + ["lateness: {spread.join(", ")}"]),
    section("Most late", meter.most_late().map(late => late_line(late, unit))),
    section("Most displaced", meter.most_displaced().map(displaced_line)),
    section("To catch {percent(share)}, use either", settings),
  ])
}

pub fn of_sources<T: Timestamp>(found: BySource<T>, row_limit: Size, unit: T.Span) -> Text {
  var lines: List<Text> = [
    delay_line<T>("fair delay", found.fair.delay, found.fair.caught, found.items, unit),
    delay_line<T>("split delay", found.split.delay, found.split.caught, found.items, unit),
  ]

  shown = found.rows.first_items(row_limit)
  lines += shown.map(row => source_line(row, unit))
  lines.push("left out: {(found.rows.size - shown.size).with_noun("row")}")
  if found.most_ahead is some(row) {
    lines.push("most ahead: {source_name(row.name)}, ahead of {row.ahead_of.with_noun("item")}")
  }

  section("By source, to catch {percent(found.share)}", lines)
}

// A section with no lines is left out.
fn section(title: Str, lines: [Text]) -> Text {
  if lines.is_empty() { return "" }
  "{title}:\n  {lines.join("\n  ")}"
}

fn join_sections(sections: [Text]) -> Text {
  sections.filter(text => not text.is_empty()).join("\n")
}

fn unit_line<T: Timestamp>(unit: T.Span) -> Text {
  if unit == 0 { return "" }
  "Latenesses and delays are in units of {unit}. Counts go by their values before converting."
}

fn figure<T: Timestamp>(span: T.Span, unit: T.Span, rounding: Rounding) -> Text {
  if unit == 0 { "{span}" } else { units.count<T>(span, unit, rounding).decimal() }
}

// A reader may set their buffer to this figure. If it were rounded down, it could miss their share.
fn wait<T: Timestamp>(span: T.Span, unit: T.Span) -> Text { figure<T>(span, unit, :up) }

fn profile_lines(profile: Profile) -> List<Text> {
  [
    "order: {profile.runs.order()}",
    "out of order: {profile.out_of_order.with_commas()} of {profile.items.with_noun("item")}",
    "rising runs: {describe_runs(profile.runs.rising)}",
    "falling runs: {describe_runs(profile.runs.falling)}",
    "inversions: {profile.inversions}",
    "greatest displacement: {profile.greatest_displacement}",
    "reached beyond the window: {profile.beyond_window.with_noun("item")}",
  ]
}

fn describe_runs(runs: RunCounts) -> Text {
  if runs.count == 0 { return "0" }
  "{runs.count.with_commas()}, the longest of {runs.longest.with_noun("item")}"
}

fn late_line<T: Timestamp>(late: Late<T>, unit: T.Span) -> Text {
  lateness = figure<T>(late.lateness, unit, :nearest)
  "{describe_item(late.item)} is {lateness} behind {describe_item(late.behind)}"
}

fn displaced_line<K: Shown>(displaced: Displaced<K>) -> Text {
  "{describe_item(displaced.item)} belongs before {displaced.displacement} of the earlier items"
}

// Keys and labels come from the feed, and mustn't be able to add a line or control a terminal.
fn describe_item<K: Shown>(item: Item<K>) -> Text {
  name = if item.label.is_empty() { "{item.key}" } else { "{item.label}, {item.key}" }
  "#{item.position} ({printf.replace_control_chars(name)})"
}

// The line doesn't start with the name, or a source could pass for one of the delays.
fn source_line<T: Timestamp>(row: SourceRow<T>, unit: T.Span) -> Text {
  figures = [
    row.items.with_noun("item"),
    "lost {row.lost.with_commas()}",
    "needed {wait<T>(row.needed, unit)}",
    "alone {wait<T>(row.alone, unit)}",
    "ahead of {row.ahead_of.with_commas()}",
  ]

  "from {source_name(row.name)}: {figures.join(", ")}"
}

fn source_name(name: Str) -> Text {
  if name.is_empty() { "(none)" } else { printf.replace_control_chars(name) }
}

fn delay_line<T: Timestamp>(
  name: Str,
  delay: T.Span,
  caught: Int,
  items: Int,
  unit: T.Span,
) -> Text {
  shown = wait<T>(delay, unit)
  "{name}: {shown}, which catches {caught.with_commas()} of {items.with_noun("item")}"
}

fn capacity_line(capacity: Count) -> Text {
  match capacity {
    :exactly(items) => "capacity: {items.with_noun("item")}"
    :at_least(items) =>
      "capacity: at least {items.with_noun("item")} (to be sure, use a larger window)"
  }
}

fn percent(share: Share) -> Text { "{(share * 100).text().without_trailing_zeros()}%" }
