// Asks for reports in a unit of the caller's choice.
import disorder { TimeMeter }
import ./feeds { SmallSource, meter_of, meter_of_times, read_feed, share_of, small_feed, wide_feed }
import ./model { Arrival, Percent, SmallKey, SmallSize }

const readings: List<Int> = [10_000, 20_000, 18_600, 18_000, 17_500, 30_000]

fn unit_line(unit: Str) -> Text {
  "Latenesses and delays are in units of {unit}. Counts go by their values before converting.\n"
}

// Returns the word that follows each use of the marker, without its comma.
fn figures_after(report: Str, marker: Str) -> List<Text> {
  report.split_text(marker)[1..].map(rest => {
    word = rest.words().first() else panic("nothing follows {marker}")
    "{word.trim_suffix(",")}"
  })
}

test "a report in a unit" {
  meter = meter_of_times(readings, resolution: each(0, 2000))
  expect meter.report(0.8, unit: 1000) == """
    Latenesses and delays are in units of 1000. Counts go by their values before converting.
    Profile:
      order: mixed
      out of order: 3 of 6 items
      rising runs: 4, the longest of 2 items
      falling runs: 1, the longest of 4 items
      inversions: 6
      greatest displacement: 3
      reached beyond the window: 0 items
      lateness: 50% within 0, 90% within 3, 99% within 3, 100% within 3
    Most late:
      #4 (17500) is 3 behind #1 (20000)
      #3 (18000) is 2 behind #1 (20000)
      #2 (18600) is 1 behind #1 (20000)
    Most displaced:
      #4 (17500) belongs before 3 of the earlier items
      #3 (18000) belongs before 2 of the earlier items
      #2 (18600) belongs before 1 of the earlier items
    To catch 80%, use either:
      delay: 2, which catches 5 of 6 items
      capacity: 2 items
    """
}

test "each report from one meter has its own unit" {
  meter = meter_of_times(readings.map(ms => Moment.from_ms(ms)))
  plain = meter.report(0.8)

  seconds = meter.report(0.8, unit: 1s)
  expect seconds.starts_with(unit_line("1s"))
  expect figures_after(seconds, " within ") == ["0", "3", "3", "3"]
  expect figures_after(seconds, " is ") == ["3", "2", "1"]
  expect figures_after(seconds, "delay: ") == ["2"]

  milliseconds = meter.report(0.8, unit: 1ms)
  expect milliseconds.starts_with(unit_line("1ms"))
  expect figures_after(milliseconds, " is ") == ["2500", "2000", "1400"]
  expect figures_after(milliseconds, "delay: ") == ["2000"]

  expect meter.report(0.8) == plain and meter.report(0.8, unit: 0s) == plain
  expect plain.starts_with("Profile:") and figures_after(plain, "delay: ") == ["2s"]
}

test "items that round to 0 are still late, and keep their order" {
  report = meter_of_times([1000, 900, 800, 0, 2000, 3000]).report(1, unit: 1000)
  expect report.contains("""
    Most late:
      #3 (0) is 1 behind #0 (1000)
      #2 (800) is 0 behind #0 (1000)
      #1 (900) is 0 behind #0 (1000)
    """)
  expect report.contains("out of order: 3 of 6 items")
  expect report.contains("delay: 1, which catches 6 of 6 items")
}

test "the section on sources is in the unit too" {
  report = meter_of(read_feed("a:30 b:110 a:10 b:120 a:40 b:130")).report(1, unit: 10)
  expect report.starts_with(unit_line("10")) and report.count("units of") == 1
  expect report.contains("  delay: 10, which catches 6 of 6 items")
  expect report.ends_with("""
    By source, to catch 100%:
      fair delay: 10, which catches 6 of 6 items
      split delay: 2, which catches 6 of 6 items
      from a: 3 items, lost 0, needed 10, alone 2, ahead of 0
      from b: 3 items, lost 0, needed 0, alone 0, ahead of 2
      left out: 0 rows
      most ahead: b, ahead of 2 items
    """)
}

test "the greatest lateness and the greatest unit" {
  meter = meter_of_times([Int.max_value(), Int.min_value()])
  expect figures_after(meter.report(1, unit: 1), "delay: ") == ["18446744073709551615"]
  expect figures_after(meter.report(1, unit: u64.max_value()), "delay: ") == ["1"]
  expect figures_after(meter.report(0.5, unit: 2), "delay: ") == ["0"]
  expect figures_after(meter.report(0.5, unit: 2), " is ") == ["9223372036854775808"]
}

test "an empty meter's report only gains the line on the unit" {
  meter = TimeMeter<Int>.new()
  expect meter.report(1, unit: 1000) == unit_line("1000") + meter.report(1)
}

test "waits are rounded up, and late examples to the nearest" {
  report = meter_of(read_feed("a:2000 a:600 b:3000")).report(1, unit: 1000)
  expect figures_after(report, "delay: ") == ["2", "2", "2"]
  expect figures_after(report, " within ") == ["0", "2", "2", "2"]
  expect figures_after(report, " is ") == ["1"]
  expect report.contains("from a: 2 items, lost 0, needed 2, alone 2, ahead of 0")
}

test "a wait of less than half a unit isn't shown as none" {
  report = meter_of(read_feed("a:10000 b:20000 b:19600")).report(1, unit: 1000)
  expect figures_after(report, " within ") == ["0", "1", "1", "1"]
  expect figures_after(report, " is ") == ["0"]
  expect figures_after(report, "delay: ") == ["1", "1", "1"]
  expect report.contains("from b: 2 items, lost 0, needed 1, alone 1,")
  expect report.contains("from a: 1 item, lost 0, needed 0, alone 0,")
}

test "a wait is only rounded up if it isn't a whole number of units" {
  meter = meter_of(read_feed("a:10000 b:20000 a:19000 a:18600"))
  coarse = meter.report(1, unit: 1000)
  expect figures_after(coarse, "100% within ") == ["2"]
  expect figures_after(coarse, " is ") == ["1", "1"]
  expect coarse.contains("from a: 3 items, lost 0, needed 2, alone 1,")

  fine = meter.report(1, unit: 200)
  expect figures_after(fine, "100% within ") == ["7"]
  expect fine.contains("from a: 3 items, lost 0, needed 7, alone 2,")
}

test "a delay's count goes by its value before converting" {
  report = meter_of_times([1000, 900, 800]).report(0.5, unit: 1000)
  expect report.contains("delay: 1, which catches 2 of 3 items")
}

type SmallUnit = u64 where 1 <= it <= 9
type WideUnit = u64 where it > 0

fn to_ticks(figure: Str) -> u64 { figure.to_u64() else panic("{figure} isn't plain digits") }

// Rewrites the number that follows each use of the marker.
fn convert_after(report: Str, marker: Str, convert: fn(u64) -> i128) -> Text {
  pieces = report.split_text(marker)
  var converted = "{pieces[0]}"
  for at, figure in figures_after(report, marker) {
    converted += "{marker}{convert(to_ticks(figure))}{pieces[at + 1][figure.size..]}"
  }

  converted
}

fn convert_by_hand(report: Str, unit: u64) -> Text {
  var text = convert_after(report, " is ", span => model.nearest_units(span, unit))
  for marker in [" within ", "delay: ", " needed ", " alone "] {
    text = convert_after(text, marker, span => model.enough_units(span, unit))
  }

  unit_line("{unit}") + text
}

test "a unit converts every lateness and delay, and nothing else" (
  items: List<(SmallSource, SmallKey)>,
  examples: SmallSize,
  resolution: SmallSize,
  percent: Percent,
  unit: SmallUnit,
) {
  meter = meter_of(small_feed(items), examples: examples, resolution: u64(resolution))
  share = share_of(percent)
  expect meter.report(share, unit) == convert_by_hand(meter.report(share), unit)
}

test "so it does for timestamps and units of any size" (
  items: List<(SmallSource, Int)>,
  percent: Percent,
  unit: WideUnit,
) {
  meter = meter_of(wide_feed(items))
  share = share_of(percent)
  expect meter.report(share, unit) == convert_by_hand(meter.report(share), unit)
}

fn is_fewest_units(figure: Str, unit: u64, will_do: fn(u64) -> Bool) -> Bool {
  delay = to_ticks(figure) * unit
  will_do(delay) and (delay == 0 or not will_do(delay - unit))
}

test "real buffers catch the share with each wait in a report, and not with a unit less" (
  items: List<(SmallSource, SmallKey)>,
  percent: Percent,
  unit: SmallUnit,
) {
  feed = small_feed(items)
  meter = meter_of(feed)
  report = meter.report(share_of(percent), unit)
  for part in [50, 90, 99, 100] {
    figure = figures_after(report, " {part}% within ")[0]
    expect is_fewest_units(figure, unit, delay => model.one_buffer_catches(feed, delay, part))
  }

  delays = figures_after(report, "delay: ")
  expect is_fewest_units(delays[0], unit, delay => model.one_buffer_catches(feed, delay, percent))
  if model.sources(feed).size < 2 { return }

  expect is_fewest_units(delays[1], unit, delay => model.catches_every_source(feed, delay, percent))
  expect is_fewest_units(delays[2], unit, delay => model.split_buffers_catch(feed, delay, percent))

  (needed, alone) = (figures_after(report, " needed "), figures_after(report, " alone "))
  for at, row in meter.by_source(share_of(percent)).rows {
    own = feed.filter(item => item.source == row.name)
    expect is_fewest_units(
      needed[at],
      unit,
      delay => model.catches_source(feed, row.name, delay, percent),
    )
    expect is_fewest_units(alone[at], unit, delay => model.one_buffer_catches(own, delay, percent))
  }
}
