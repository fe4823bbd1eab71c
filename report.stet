// Writes a meter's findings for a person to read.
import printf
import ./key_meter { Displaced, Item, KeyMeter }
import ./measures/count { Count }
import ./measures/profile { Profile }
import ./measures/runs { RunCounts }
import ./measures/share { Share }
import ./results { BySource, Late, SourceRow }
import ./time_meter { TimeMeter }
import ./timestamp { Timestamp }
import ./units { Rounding }

const percentiles: List<Share> = [0.5, 0.9, 0.99, 1]

pub fn of_keys<K: Ordered + Copy + Owned + Shown>(meter: KeyMeter<K>, share: Share) -> Text {
  join_sections([
    section("Profile", profile_lines(meter.profile())),
    section("Most displaced", meter.most_displaced().map(displaced_line)),
    section("To catch {percent(share)}", [capacity_line(meter.capacity_for(share))]),
  ])
}

pub fn of_times<T: Timestamp>(meter: TimeMeter<T>, share: Share, unit: T.Span?) -> Text {
  report = TimeReport<T> { meter, share, unit }
  join_sections([
    report.unit_line(),
    section("Profile", profile_lines(meter.profile()) + [report.lateness_line()]),
    section("Most late", meter.most_late().map(late => report.late_line(late))),
    section("Most displaced", meter.most_displaced().map(displaced_line)),
    section("To catch {percent(share)}, use either", report.setting_lines()),
    section("By source, to catch {percent(share)}", report.source_lines()),
  ])
}

// Writes the lines that have latenesses or delays in them.
type TimeReport<T: Timestamp> { meter: read TimeMeter<T>, share: Share, unit: T.Span? }

fn TimeReport.unit_line(self) -> Text {
  unit = @unit else return ""
  "Latenesses and delays are in units of {unit}. Counts go by their values before converting."
}

fn TimeReport.lateness_line(self) -> Text {
  spread = percentiles.map(part => "{percent(part)} within {@wait(@meter.suggest(part).delay)}")
  "lateness: {spread.join(", ")}"
}

fn TimeReport.late_line(self, late: Late<T>) -> Text {
  lateness = @figure(late.lateness, :nearest)
  "{describe_item(late.item)} is {lateness} behind {describe_item(late.behind)}"
}

fn TimeReport.setting_lines(self) -> List<Text> {
  suggestion = @meter.suggest(@share)
  [
    @delay_line("delay", suggestion.delay, suggestion.caught, suggestion.items),
    capacity_line(suggestion.capacity),
  ]
}

fn TimeReport.source_lines(self) -> List<Text> {
  if not @meter.has_several_sources() { return [] }

  found = @meter.by_source(@share)
  var lines: List<Text> = [
    @delay_line("fair delay", found.fair.delay, found.fair.caught, found.items),
    @delay_line("split delay", found.split.delay, found.split.caught, found.items),
  ]

  shown = found.rows.first_items(@meter.row_limit())
  lines += shown.map(row => @row_line(row))
  lines.push("left out: {(found.rows.size - shown.size).with_noun("row")}")
  if found.most_ahead is some(row) {
    lines.push("most ahead: {source_name(row.name)}, ahead of {row.ahead_of.with_noun("item")}")
  }

  lines
}

// The line doesn't start with the name, or a source could pass for one of the delays.
fn TimeReport.row_line(self, row: SourceRow<T>) -> Text {
  figures = [
    row.items.with_noun("item"),
    "lost {row.lost.with_commas()}",
    "needed {@wait(row.needed)}",
    "alone {@wait(row.alone)}",
    "ahead of {row.ahead_of.with_commas()}",
  ]

  "from {source_name(row.name)}: {figures.join(", ")}"
}

fn TimeReport.delay_line(self, name: Str, delay: T.Span, caught: Int, items: Int) -> Text {
  "{name}: {@wait(delay)}, which catches {caught.with_commas()} of {items.with_noun("item")}"
}

// A reader may set their buffer to this figure. If it were rounded down, it could miss their share.
fn TimeReport.wait(self, span: T.Span) -> Text { @figure(span, :up) }

fn TimeReport.figure(self, span: T.Span, rounding: Rounding) -> Text {
  unit = @unit else return "{span}"
  units.count<T>(span, unit, rounding).decimal()
}

// A section with no lines is left out.
fn section(title: Str, lines: [Text]) -> Text {
  if lines.is_empty() { return "" }
  "{title}:\n  {lines.join("\n  ")}"
}

fn join_sections(take sections: List<Text>) -> Text {
  sections.retain(text => not text.is_empty())
  sections.join("\n")
}

fn profile_lines(profile: Profile) -> List<Text> {
  [
    "order: {profile.runs.order()}",
    "out of order: {profile.out_of_order.with_commas()} of {profile.items.with_noun("item")}",
    "rising runs: {describe_runs(profile.runs.rising)}",
    "falling runs: {describe_runs(profile.runs.falling)}",
    "inversions: {profile.inversions}",
    "greatest displacement: {profile.greatest_displacement}",
    "reached beyond the window: {profile.beyond_window.with_noun("item")}",
  ]
}

fn describe_runs(runs: RunCounts) -> Text {
  if runs.count == 0 { return "0" }
  "{runs.count.with_commas()}, the longest of {runs.longest.with_noun("item")}"
}

fn displaced_line<K: Shown>(displaced: Displaced<K>) -> Text {
  "{describe_item(displaced.item)} belongs before {displaced.displacement} of the earlier items"
}

// Keys and labels come from the feed, and mustn't be able to add a line or control a terminal.
fn describe_item<K: Shown>(item: Item<K>) -> Text {
  name = if item.label.is_empty() { "{item.key}" } else { "{item.label}, {item.key}" }
  "#{item.position} ({printf.replace_control_chars(name)})"
}

fn source_name(name: Str) -> Text {
  if name.is_empty() { "(none)" } else { printf.replace_control_chars(name) }
}

fn capacity_line(capacity: Count) -> Text {
  match capacity {
    :exactly(items) => "capacity: {items.with_noun("item")}"
    :at_least(items) =>
      "capacity: at least {items.with_noun("item")} (to be sure, use a larger window)"
  }
}

fn percent(share: Share) -> Text { "{(share * 100).text().without_trailing_zeros()}%" }
