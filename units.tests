// Counts the units in a span, and asks for reports in a unit of the caller's choice.
import sim
import tasks
import ./disorder { TimeMeter, Timestamp }
import ./test/feeds {
  SmallSource, meter_of, meter_of_times, read_feed, share_of, small_feed, wide_feed,
}
import ./test/model { Arrival, Percent, SmallKey, SmallSize }
import ./test/stamps {
  Day, Era, F32Milli, F64Milli, FloatSecond, FrameCount, Micros, Seconds, Timecode, WideSecond,
  WrappedFloatMilli, WrappedIntMilli,
}

type SmallUnit = u64 where 1 <= it <= 9
type WideUnit = u64 where it > 0

fn nearest_and_up(span: u64, unit: u64) -> (Text, Text) {
  ("{count<Int>(span, unit, :nearest)}", "{count<Int>(span, unit, :up)}")
}

expect nearest_and_up(0, 1000) == ("0", "0") and nearest_and_up(1, 1000) == ("0", "1")
expect nearest_and_up(1499, 1000) == ("1", "2") and nearest_and_up(1500, 1000) == ("2", "2")
expect nearest_and_up(2000, 1000) == ("2", "2")

// An odd unit has no half.
expect nearest_and_up(1, 3) == ("0", "1") and nearest_and_up(2, 3) == ("1", "1")

fn is_as_in_model(span: u64, unit: u64) -> Bool {
  nearest_and_up(span, unit)
    == ("{model.nearest_units(span, unit)}", "{model.enough_units(span, unit)}")
}

test "a count is what plain division gives" (span: u64, unit: WideUnit, small: SmallSize) {
  expect is_as_in_model(span, unit) and is_as_in_model(span, u64(small) + 1)
}

const edges: List<u64> = [1, 2, 3, (1 << 63) - 1, 1 << 63, (1 << 63) + 1, u64.max_value()]

test "the greatest spans and units don't overflow" {
  expect is_as_in_model(each(edges), each(edges))
}

test "the longest Duration is a unit like any other" {
  longest = Duration.from_seconds(Int.max_value())
  expect "{count<Moment>(longest, longest, :up)}" == "1"
  expect "{count<Moment>(longest / 2, longest, :nearest)}" == "1"
  expect "{count<Moment>(longest / 2 - 1us, longest, :nearest)}" == "0"
}

const readings: List<Int> = [10_000, 20_000, 18_600, 18_000, 17_500, 30_000]

fn unit_line(unit: Str) -> Text {
  "Latenesses and delays are in units of {unit}. Counts go by their values before converting.\n"
}

// Returns the word that follows each use of the marker, without its comma.
fn figures_after(report: Str, marker: Str) -> List<Text> {
  report.split_text(marker)[1..].map(rest => {
    word = rest.words().first() else panic("nothing follows {marker}")
    "{word.trim_suffix(",")}"
  })
}

test "a report in a unit" {
  meter = meter_of_times(readings, resolution: each(0, 2000))
  expect meter.report(0.8, unit: 1000) == """
    Latenesses and delays are in units of 1000. Counts go by their values before converting.
    Profile:
      order: mixed
      out of order: 3 of 6 items
      rising runs: 4, the longest of 2 items
      falling runs: 1, the longest of 4 items
      inversions: 6
      greatest displacement: 3
      reached beyond the window: 0 items
      lateness: 50% within 0, 90% within 3, 99% within 3, 100% within 3
    Most late:
      #4 (17500) is 3 behind #1 (20000)
      #3 (18000) is 2 behind #1 (20000)
      #2 (18600) is 1 behind #1 (20000)
    Most displaced:
      #4 (17500) belongs before 3 of the earlier items
      #3 (18000) belongs before 2 of the earlier items
      #2 (18600) belongs before 1 of the earlier items
    To catch 80%, use either:
      delay: 2, which catches 5 of 6 items
      capacity: 2 items
    """
}

test "each report from one meter has its own unit" {
  meter = meter_of_times(readings.map(ms => Moment.from_ms(ms)))
  plain = meter.report(0.8)

  seconds = meter.report(0.8, unit: 1s)
  expect seconds.starts_with(unit_line("1s"))
  expect figures_after(seconds, " within ") == ["0", "3", "3", "3"]
  expect figures_after(seconds, " is ") == ["3", "2", "1"]
  expect figures_after(seconds, "delay: ") == ["2"]

  milliseconds = meter.report(0.8, unit: 1ms)
  expect milliseconds.starts_with(unit_line("1ms"))
  expect figures_after(milliseconds, " is ") == ["2500", "2000", "1400"]
  expect figures_after(milliseconds, "delay: ") == ["2000"]

  expect meter.report(0.8) == plain and meter.report(0.8, unit: 0s) == plain
  expect plain.starts_with("Profile:") and figures_after(plain, "delay: ") == ["2s"]
}

test "items that round to 0 are still late, and keep their order" {
  report = meter_of_times([1000, 900, 800, 0, 2000, 3000]).report(1, unit: 1000)
  expect report.contains("""
    Most late:
      #3 (0) is 1 behind #0 (1000)
      #2 (800) is 0 behind #0 (1000)
      #1 (900) is 0 behind #0 (1000)
    """)
  expect report.contains("out of order: 3 of 6 items")
  expect report.contains("delay: 1, which catches 6 of 6 items")
}

test "the section on sources is in the unit too" {
  report = meter_of(read_feed("a:30 b:110 a:10 b:120 a:40 b:130")).report(1, unit: 10)
  expect report.starts_with(unit_line("10")) and report.count("units of") == 1
  expect report.contains("  delay: 10, which catches 6 of 6 items")
  expect report.ends_with("""
    By source, to catch 100%:
      fair delay: 10, which catches 6 of 6 items
      split delay: 2, which catches 6 of 6 items
      from a: 3 items, lost 0, needed 10, alone 2, ahead of 0
      from b: 3 items, lost 0, needed 0, alone 0, ahead of 2
      left out: 0 rows
      most ahead: b, ahead of 2 items
    """)
}

test "the greatest lateness and the greatest unit" {
  meter = meter_of_times([Int.max_value(), Int.min_value()])
  expect figures_after(meter.report(1, unit: 1), "delay: ") == ["18446744073709551615"]
  expect figures_after(meter.report(1, unit: u64.max_value()), "delay: ") == ["1"]
  expect figures_after(meter.report(0.5, unit: 2), "delay: ") == ["0"]
  expect figures_after(meter.report(0.5, unit: 2), " is ") == ["9223372036854775808"]
}

test "an empty meter's report only gains the line on the unit" {
  meter = TimeMeter<Int>.new()
  expect meter.report(1, unit: 1000) == unit_line("1000") + meter.report(1)
}

test "waits are rounded up, and late examples to the nearest" {
  report = meter_of(read_feed("a:2000 a:600 b:3000")).report(1, unit: 1000)
  expect figures_after(report, "delay: ") == ["2", "2", "2"]
  expect figures_after(report, " within ") == ["0", "2", "2", "2"]
  expect figures_after(report, " is ") == ["1"]
  expect report.contains("from a: 2 items, lost 0, needed 2, alone 2, ahead of 0")
}

test "a wait of less than half a unit isn't shown as none" {
  report = meter_of(read_feed("a:10000 b:20000 b:19600")).report(1, unit: 1000)
  expect figures_after(report, " within ") == ["0", "1", "1", "1"]
  expect figures_after(report, " is ") == ["0"]
  expect figures_after(report, "delay: ") == ["1", "1", "1"]
  expect report.contains("from b: 2 items, lost 0, needed 1, alone 1,")
  expect report.contains("from a: 1 item, lost 0, needed 0, alone 0,")
}

test "a wait is only rounded up if it isn't a whole number of units" {
  meter = meter_of(read_feed("a:10000 b:20000 a:19000 a:18600"))
  coarse = meter.report(1, unit: 1000)
  expect figures_after(coarse, "100% within ") == ["2"]
  expect figures_after(coarse, " is ") == ["1", "1"]
  expect coarse.contains("from a: 3 items, lost 0, needed 2, alone 1,")

  fine = meter.report(1, unit: 200)
  expect figures_after(fine, "100% within ") == ["7"]
  expect fine.contains("from a: 3 items, lost 0, needed 7, alone 2,")
}

test "a delay's count goes by its value before converting" {
  report = meter_of_times([1000, 900, 800]).report(0.5, unit: 1000)
  expect report.contains("delay: 1, which catches 2 of 3 items")
}

fn to_ticks(figure: Str) -> u64 { figure.to_u64() else panic("{figure} isn't plain digits") }

// Rewrites the number that follows each use of the marker.
fn convert_after(report: Str, marker: Str, convert: fn(u64) -> i128) -> Text {
  pieces = report.split_text(marker)
  var converted = "{pieces[0]}"
  for at, figure in figures_after(report, marker) {
    converted += "{marker}{convert(to_ticks(figure))}{pieces[at + 1][figure.size..]}"
  }

  converted
}

fn convert_by_hand(report: Str, unit: u64) -> Text {
  var text = convert_after(report, " is ", span => model.nearest_units(span, unit))
  for marker in [" within ", "delay: ", " needed ", " alone "] {
    text = convert_after(text, marker, span => model.enough_units(span, unit))
  }

  unit_line("{unit}") + text
}

test "a unit converts every lateness and delay, and nothing else" (
  items: List<(SmallSource, SmallKey)>,
  examples: SmallSize,
  resolution: SmallSize,
  percent: Percent,
  unit: SmallUnit,
) {
  meter = meter_of(small_feed(items), examples: examples, resolution: u64(resolution))
  share = share_of(percent)
  expect meter.report(share, unit) == convert_by_hand(meter.report(share), unit)
}

test "so it does for timestamps and units of any size" (
  items: List<(SmallSource, Int)>,
  percent: Percent,
  unit: WideUnit,
) {
  meter = meter_of(wide_feed(items))
  share = share_of(percent)
  expect meter.report(share, unit) == convert_by_hand(meter.report(share), unit)
}

fn is_fewest_units(figure: Str, unit: u64, will_do: fn(u64) -> Bool) -> Bool {
  delay = to_ticks(figure) * unit
  will_do(delay) and (delay == 0 or not will_do(delay - unit))
}

test "real buffers catch the share with each wait in a report, and not with a unit less" (
  items: List<(SmallSource, SmallKey)>,
  percent: Percent,
  unit: SmallUnit,
) {
  feed = small_feed(items)
  meter = meter_of(feed)
  report = meter.report(share_of(percent), unit)
  for part in [50, 90, 99, 100] {
    figure = figures_after(report, " {part}% within ")[0]
    expect is_fewest_units(figure, unit, delay => model.one_buffer_catches(feed, delay, part))
  }

  delays = figures_after(report, "delay: ")
  expect is_fewest_units(delays[0], unit, delay => model.one_buffer_catches(feed, delay, percent))
  if model.sources(feed).size < 2 { return }

  expect is_fewest_units(delays[1], unit, delay => model.catches_every_source(feed, delay, percent))
  expect is_fewest_units(delays[2], unit, delay => model.split_buffers_catch(feed, delay, percent))

  (needed, alone) = (figures_after(report, " needed "), figures_after(report, " alone "))
  for at, row in meter.by_source(share_of(percent)).rows {
    own = feed.filter(item => item.source == row.name)
    expect is_fewest_units(
      needed[at],
      unit,
      delay => model.catches_source(feed, row.name, delay, percent),
    )
    expect is_fewest_units(alone[at], unit, delay => model.one_buffer_catches(own, delay, percent))
  }
}

// The tests from here on use a caller's own timestamps.
fn accepts_unit<T: Timestamp>(unit: T.Span) -> Bool {
  tasks.isolated(() => { _ = TimeMeter<T>.new().report(1, unit) }) catch _ { return false }
  true
}

test "a negative unit is refused" {
  sim.allow_panics(2)
  expect accepts_unit<Timecode>(0) and not accepts_unit<Timecode>(-1)
  expect accepts_unit<Moment>(0s) and not accepts_unit<Moment>(-1us)
}

// Reports on two items, of which the second is late.
fn report_on<T: Timestamp>(first: T, second: T, unit: T.Span) -> Text {
  meter_of_times([first, second]).report(1, unit)
}

fn shows(report: Str, lateness: Str, delay: Str) -> Bool {
  report.contains(" is {lateness} behind") and report.contains("delay: {delay},")
}

test "a unit is in the caller's own type" {
  report =
    report_on(Timecode { second: 2, frame: 0 }, Timecode { second: 0, frame: 2 }, FrameCount(3))
  expect report.contains("units of 3.") and shows(report, lateness: "1", delay: "2")
}

test "a unit needn't be a whole number of ticks" {
  (first, second) = (Day { number: 5 }, Day { number: 0 })
  expect shows(report_on(first, second, 1h), lateness: "120", delay: "120")
  expect shows(report_on(first, second, 36h), lateness: "3", delay: "4")
}

test "neither a figure nor a unit's ticks need fit in 64 bits" {
  (first, second) = (WideSecond { number: 50 }, WideSecond { number: 0 })
  figure = "50" + "0".repeat(18)
  expect shows(report_on(first, second, 1), lateness: figure, delay: figure)
  expect shows(report_on(first, second, i128.max_value()), lateness: "0", delay: "1")
}

test "the widest span can be counted in the least unit" {
  report = report_on(Era { is_later: true }, Era { is_later: false }, 1)
  expect shows(report, lateness: "{i128.max_value()}", delay: "{i128.max_value()}")
}

test "a unit can be a float" {
  (first, second) = (FloatSecond { number: 1 }, FloatSecond { number: 0 })
  expect shows(report_on(first, second, 0.75), lateness: "1", delay: "2")
  expect shows(report_on(first, second, 0.001), lateness: "1000", delay: "1000")
  expect shows(report_on(first, second, F64.infinity()), lateness: "0", delay: "1")

  // The least float prints as 5e-324.
  figure = "2" + "0".repeat(323)
  expect shows(report_on(first, second, F64.from_bits(1)), lateness: figure, delay: figure)
}

fn report_on_ms(lateness: u32, unit: F64) -> Text {
  report_on(F64Milli { number: lateness }, F64Milli { number: 0 }, unit)
}

test "a float that's a hair off its decimal doesn't add a unit, or take a half down" {
  expect shows(report_on_ms(17, 0.001), lateness: "17", delay: "17")
  expect report_on_ms(17, 0.001).contains("100% within 17\n")
  expect shows(report_on_ms(250, 0.1), lateness: "3", delay: "3")
  expect shows(report_on_ms(201, 0.1), lateness: "2", delay: "3")
  expect shows(report_on_ms(1_000_000_001, 1000.0), lateness: "1000", delay: "1001")
}

test "nor does it for whole spans" {
  (first, second) = (FloatSecond { number: 3 }, FloatSecond { number: 0 })
  expect shows(report_on(first, second, 0.6), lateness: "5", delay: "5")
  expect shows(report_on(first, second, 0.3), lateness: "10", delay: "10")
  expect shows(report_on(first, second, 0.000001), lateness: "3000000", delay: "3000000")
  expect shows(report_on(first, second, 0.7), lateness: "4", delay: "5")
}

test "an error that shows in a float's print counts" {
  report = report_on(FloatSecond { number: 1 }, FloatSecond { number: 0 }, 1.0 / 3.0)
  expect shows(report, lateness: "3", delay: "4")
}

type UnitDigits = Int where 1 <= it <= 30
type UnitZeros = Int where 0 <= it <= 4

test "with any kind of span, a decimal unit gives the figures that whole numbers do" (
  digits: UnitDigits,
  zeros: UnitZeros,
  halves: u8,
) {
  micros = digits * 10.pow(zeros)

  // Rounding goes wrong at or beside a whole or a half unit. Only a late item is an example.
  number = u16(max(Int(halves) * micros / 2000 + each(-1, 0, 1), 1))
  reports = [
    report_on_ms(number, F64(micros) / 1e6),
    report_on(F32Milli { number }, F32Milli { number: 0 }, F32(micros) / 1e6),
    report_on(
      WrappedFloatMilli { number },
      WrappedFloatMilli { number: 0 },
      Seconds(F64(micros) / 1e6),
    ),
    report_on(WrappedIntMilli { number }, WrappedIntMilli { number: 0 }, Micros(micros)),
  ]

  lateness = model.nearest_units(u64(number) * 1000, u64(micros))
  delay = model.enough_units(u64(number) * 1000, u64(micros))
  for report in reports { expect shows(report, "{lateness}", "{delay}") }
}
