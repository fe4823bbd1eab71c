import disorder { Count, Item, KeyMeter, Profile, RunCounts, TimeMeter }
import ./feeds { SmallSource, fast_clock, meter_of, read_feed, share_of, small_feed, ties }
import ./model { Arrival, Percent, SmallKey, SmallSize }

test "an empty stream's report has no examples and asks for no buffer" {
  expect TimeMeter<Moment>.new().report(0.999) == """
    Profile:
      order: sorted
      out of order: 0 of 0 items
      rising runs: 0
      falling runs: 0
      inversions: 0
      greatest displacement: 0
      reached beyond the window: 0 items
      lateness: 50% within 0s, 90% within 0s, 99% within 0s, 100% within 0s
    To catch 99.9%, use either:
      delay: 0s, which catches 0 of 0 items
      capacity: 0 items
    """
}

test "a report on timestamps" {
  var meter = TimeMeter<Int>.new()
  for time in [10, 20, 17] { meter.add(time) }
  meter.add(11, "retry")
  expect meter.report(0.75) == """
    Profile:
      order: mixed
      out of order: 2 of 4 items
      rising runs: 3, the longest of 2 items
      falling runs: 1, the longest of 3 items
      inversions: 3
      greatest displacement: 2
      reached beyond the window: 0 items
      lateness: 50% within 0, 90% within 9, 99% within 9, 100% within 9
    Most late:
      #3 (retry, 11) is 9 behind #1 (20)
      #2 (17) is 3 behind #1 (20)
    Most displaced:
      #3 (retry, 11) belongs before 2 of the earlier items
      #2 (17) belongs before 1 of the earlier items
    To catch 75%, use either:
      delay: 3, which catches 3 of 4 items
      capacity: 1 item
    """
}

test "a report on keys marks every lower bound" {
  var meter = KeyMeter<Text>.new(window: 1, examples: 1)
  for name in ["plum", "pear", "lime", "fig"] { meter.add(name) }
  expect meter.report(1) == """
    Profile:
      order: reversed
      out of order: 3 of 4 items
      rising runs: 4, the longest of 1 item
      falling runs: 1, the longest of 4 items
      inversions: at least 5
      greatest displacement: at least 2
      reached beyond the window: 2 items
    Most displaced:
      #2 (lime) belongs before at least 2 of the earlier items
    To catch 100%:
      capacity: at least 2 items (to be sure, use a larger window)
    """
}

test "counts have commas, and positions and waits don't" {
  var meter = TimeMeter<Int>.new()
  for time in reverse 0..1200 { meter.add(time) }
  report = meter.report(1)
  expect report.contains("out of order: 1,199 of 1,200 items")
  expect report.contains("inversions: 719,400")
  expect report.contains("#1199 (0) is 1199 behind #0 (1199)")
  expect report.contains("delay: 1199, which catches 1,200 of 1,200 items")
  expect report.contains("capacity: 1,199 items")
}

test "an example beyond the window goes by its lower bound, and the least share is shown in full" {
  var meter = KeyMeter<Int>.new(window: 2, examples: 1)
  for key in [10, 30, 40, 20, 50, 60, 1, 2, 0] { meter.add(key) }
  report = meter.report(0.000000001)
  expect report.contains("#6 (1) belongs before at least 3 of the earlier items")
  expect report.contains("To catch 0.0000001%:") and report.contains("capacity: 0 items")
}

test "a key or a label can't add a line or control a terminal" {
  var meter = KeyMeter<Text>.new()
  meter.add("b")
  meter.add("a\nforged", "{Char(u8(27))}[2J")
  text = meter.report(1)
  expect text.contains("forged") and not text.contains("\nforged") and not text.has(27)
}

test "nor can the label of a late item, or of the one that it trails" (label: Text) {
  var meter = TimeMeter<Int>.new()
  for time in [2, 1] { meter.add(time, "\n{label}{Char(u8(27))}") }
  lines = meter.report(1).lines()
  expect lines.size == 16 and not lines.any(line => line.chars.any(c => c.is_unsafe_to_print()))
}

// The words for a figure are tested above. These check that each line gives the right figure.
fn section(text: Str, title: Str) -> List<Text> {
  lines = text.lines()
  start = lines.find_where(line => line.starts_with(title)) else return []
  rest = lines[start + 1..]
  end = rest.find_where(line => not line.starts_with("  ")) else rest.size
  rest[..end].map(line => "{line.trim()}")
}

fn runs_text(runs: RunCounts) -> Text {
  if runs.count == 0 { return "0" }
  "{runs.count.with_commas()}, the longest of {runs.longest.with_noun("item")}"
}

fn profile_lines(profile: Profile) -> List<Text> {
  [
    "order: {profile.runs.order()}",
    "out of order: {profile.out_of_order.with_commas()} of {profile.items.with_noun("item")}",
    "rising runs: {runs_text(profile.runs.rising)}",
    "falling runs: {runs_text(profile.runs.falling)}",
    "inversions: {profile.inversions}",
    "greatest displacement: {profile.greatest_displacement}",
    "reached beyond the window: {profile.beyond_window.with_noun("item")}",
  ]
}

fn capacity_line(capacity: Count) -> Text {
  items = capacity.lower_bound().with_noun("item")
  if capacity is :exactly(_) { return "capacity: {items}" }
  "capacity: at least {items} (to be sure, use a larger window)"
}

fn name(item: Item<Int>) -> Text { "#{item.position} ({item.key})" }

test "a report gives the figures that the meter does" (
  stream: List<SmallKey>,
  window: SmallSize,
  percent: Percent,
) {
  var times = TimeMeter<Int>.new(window), keys = KeyMeter<Int>.new(window)
  for key in stream {
    times.add(key)
    keys.add(key)
  }

  share = share_of(percent)
  suggestion = times.suggest(share)
  capacity = capacity_line(suggestion.capacity)
  displaced = keys.most_displaced().map(example => {
    "{name(example.item)} belongs before {example.displacement} of the earlier items"
  })

  of_keys = keys.report(share)
  expect section(of_keys, "Profile:") == profile_lines(keys.profile())
  expect section(of_keys, "Most displaced:") == displaced
  expect section(of_keys, "To catch {percent}%:") == [capacity]

  of_times = times.report(share)
  caught = "{suggestion.caught.with_commas()} of {stream.size.with_noun("item")}"
  spread = [50, 90, 99, 100].map(part => { "{part}% within {times.suggest(share_of(part)).delay}" })

  expect section(of_times, "Profile:")
    == profile_lines(times.profile()) + ["lateness: {spread.join(", ")}"]
  expect section(of_times, "Most late:") == times.most_late()
    .map(late => "{name(late.item)} is {late.lateness} behind {name(late.behind)}")
  expect section(of_times, "Most displaced:") == displaced
  expect section(of_times, "To catch {percent}%, use either:")
    == ["delay: {suggestion.delay}, which catches {caught}", capacity]
}

test "a report's delay isn't rounded down" {
  var meter = TimeMeter<Moment>.new()
  for after in [1h + 1us, 0s] { meter.add(Moment.epoch() + after) }
  expect meter.report(1).contains("delay: 3600.000001s,")
}

fn with_one_source(feed: [Arrival], source: Str) -> List<Arrival> {
  feed.map(item => Arrival { ..item, source })
}

test "with two sources, a report ends with a section on them" {
  feed = read_feed(fast_clock)
  plain = meter_of(with_one_source(feed, ""), examples: 1).report(1)
  expect meter_of(feed, examples: 1).report(1) == plain + "\n" + """
    By source, to catch 100%:
      fair delay: 99, which catches 6 of 6 items
      split delay: 0, which catches 6 of 6 items
      from a: 3 items, lost 0, needed 99, alone 0, ahead of 0
      left out: 1 row
      most ahead: b, ahead of 2 items
    """
}

test "one source has no section, even if it has a name" {
  feed = read_feed("a:10 a:20 a:17 a:11")
  expect meter_of(feed).report(0.75) == meter_of(with_one_source(feed, "")).report(0.75)
  expect not meter_of(feed).report(0.75).contains("source")
}

fn source_section(feed: Str, examples: Size) -> List<Text> {
  section(meter_of(read_feed(feed), examples: examples).report(1), "By source")
}

test "the empty name is shown as (none)" {
  expect source_section(ties, 5) == [
    "fair delay: 3, which catches 5 of 5 items",
    "split delay: 1, which catches 5 of 5 items",
    "from c: 1 item, lost 0, needed 3, alone 0, ahead of 0",
    "from b: 2 items, lost 0, needed 1, alone 1, ahead of 1",
    "from a: 1 item, lost 0, needed 0, alone 0, ahead of 0",
    "from (none): 1 item, lost 0, needed 0, alone 0, ahead of 0",
    "left out: 0 rows",
    "most ahead: b, ahead of 1 item",
  ]

  expect source_section(":2 a:1", 0).last() == "most ahead: (none), ahead of 1 item"
}

test "a source that's named (none) keeps a row of its own" {
  expect source_section(":10 (none):7 :9", 5).filter(line => line.starts_with("from ")) == [
    "from (none): 1 item, lost 0, needed 3, alone 0, ahead of 0",
    "from (none): 2 items, lost 0, needed 1, alone 1, ahead of 1",
  ]
}

// b's row comes first, since it needs more.
expect source_section("a:10 b:5 b:20 a:19", 0).last() == "most ahead: a, ahead of 1 item"

// No source is ahead of another's items.
expect source_section("a:10 a:5 b:20", 0).last() == "left out: 2 rows"

test "a source's name can't add a line or control a terminal" (extra: Text) {
  examples = each(1, 2)
  feed = read_feed(fast_clock)
  forged = feed.map(item => Arrival { ..item, source: "{item.source}\n{extra}{Char(u8(27))}" })
  lines = meter_of(forged, examples: examples).report(1).lines()
  expect lines.size == meter_of(feed, examples: examples).report(1).lines().size
  expect not lines.any(line => line.chars.any(c => c.is_unsafe_to_print()))
}

fn shown(source: Str) -> Str {
  if source == "" { "(none)" } else { source }
}

test "the section on sources gives the model's figures" (
  items: List<(SmallSource, SmallKey)>,
  examples: SmallSize,
  percent: Percent,
) {
  feed = small_feed(items)
  rows = model.rows(feed, percent, 1)
  var wanted = meter_of(with_one_source(feed, ""), examples: examples).report(share_of(percent))
  if rows.size >= 2 {
    (fair, split) = (model.fair(feed, percent, 1), model.split(feed, percent, 1))
    wanted += "\nBy source, to catch {percent}%:"
    wanted += "\n  fair delay: {fair.0}, which catches {fair.1} of {feed.size} items"
    wanted += "\n  split delay: {split.0}, which catches {split.1} of {feed.size} items"
    for (source, count, lost, needed, alone, ahead_of) in rows.first_items(examples) {
      wanted += "\n  from {shown(source)}: {count.with_noun("item")}, lost {lost}, "
      wanted += "needed {needed}, alone {alone}, ahead of {ahead_of}"
    }

    wanted += "\n  left out: {max(rows.size - examples, 0).with_noun("row")}"
    if model.most_ahead(feed) is some((source, count)) {
      wanted += "\n  most ahead: {shown(source)}, ahead of {count.with_noun("item")}"
    }
  }

  expect meter_of(feed, examples: examples).report(share_of(percent)) == wanted
}
