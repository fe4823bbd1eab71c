// Measures timestamps of a caller's own type.
import disorder { Share, TimeMeter, Timestamp }
import sim
import tasks
import ./model { SmallSize }
import ./stamps {
  Day, Era, F32Milli, F64Milli, FloatSecond, FrameCount, Micros, Seconds, Timecode, WideSecond,
  WrappedFloatMilli, WrappedIntMilli,
}

test "a late Timecode is reported in the caller's own types" {
  var meter = TimeMeter<Timecode>.new()
  meter.add(Timecode { second: 2, frame: 0 })
  expect meter.add(Timecode { second: 0, frame: 2 }) == FrameCount(4)
  expect meter.suggest(1).delay == FrameCount(4)
  expect meter.most_late().map(late => late.behind.key) == [Timecode { second: 2, frame: 0 }]
  expect meter.report(1).contains("delay: 4, which catches 2 of 2 items")
}

test "Timecodes are measured as their ticks are" (
  codes: List<Timecode>,
  window: SmallSize,
  resolution: SmallSize,
  share: Share,
) {
  var own = TimeMeter<Timecode>.new(window, resolution: FrameCount(resolution))
  var ints = TimeMeter<Int>.new(window, resolution: u64(resolution))
  for code in codes { expect Int(own.add(code)) == Int(ints.add(code.ticks())) }

  (found, wanted) = (own.suggest(share), ints.suggest(share))
  expect Int(found.delay) == Int(wanted.delay) and found.caught == wanted.caught
  expect found.capacity == wanted.capacity and found.items == codes.size and found.share == share
  expect own.profile() == ints.profile()
  expect own.most_late().map(late => (late.item.position, late.behind.position))
    == ints.most_late().map(late => (late.item.position, late.behind.position))
}

test "a source's delays are in the caller's own type" {
  var meter = TimeMeter<Timecode>.new()
  for (source, second) in [("a", 4), ("b", 2), ("b", 1)] {
    meter.add(Timecode { second, frame: 0 }, source: source)
  }

  found = meter.by_source(1)
  expect found.rows[0].needed == FrameCount(9) and found.rows[0].alone == FrameCount(3)
  expect found.fair.delay == FrameCount(9) and found.split.delay == FrameCount(3)
}

fn accepts<T: Timestamp>(resolution: T.Span) -> Bool {
  tasks.isolated(() => { _ = TimeMeter<T>.new(resolution: resolution) }) catch _ { return false }
  true
}

test "a negative resolution is refused" {
  sim.allow_panics(2)
  expect accepts<Timecode>(0) and not accepts<Timecode>(-1)
  expect accepts<Moment>(0s) and not accepts<Moment>(-1us)
}

fn accepts_unit<T: Timestamp>(unit: T.Span) -> Bool {
  tasks.isolated(() => { _ = TimeMeter<T>.new().report(1, unit) }) catch _ { return false }
  true
}

test "a negative unit is refused" {
  sim.allow_panics(2)
  expect accepts_unit<Timecode>(0) and not accepts_unit<Timecode>(-1)
  expect accepts_unit<Moment>(0s) and not accepts_unit<Moment>(-1us)
}

// Reports on two items, of which the second is late.
fn report_on<T: Timestamp>(first: T, second: T, unit: T.Span) -> Text {
  var meter = TimeMeter<T>.new()
  for time in [first, second] { meter.add(time) }
  meter.report(1, unit)
}

fn shows(report: Str, lateness: Str, delay: Str) -> Bool {
  report.contains(" is {lateness} behind") and report.contains("delay: {delay},")
}

test "a unit is in the caller's own type" {
  report =
    report_on(Timecode { second: 2, frame: 0 }, Timecode { second: 0, frame: 2 }, FrameCount(3))
  expect report.contains("units of 3.") and shows(report, lateness: "1", delay: "2")
}

test "a unit needn't be a whole number of ticks" {
  (first, second) = (Day { number: 5 }, Day { number: 0 })
  expect shows(report_on(first, second, 1h), lateness: "120", delay: "120")
  expect shows(report_on(first, second, 36h), lateness: "3", delay: "4")
}

test "neither a figure nor a unit's ticks need fit in 64 bits" {
  (first, second) = (WideSecond { number: 50 }, WideSecond { number: 0 })
  figure = "50" + "0".repeat(18)
  expect shows(report_on(first, second, 1), lateness: figure, delay: figure)
  expect shows(report_on(first, second, i128.max_value()), lateness: "0", delay: "1")
}

test "the widest span can be counted in the least unit" {
  report = report_on(Era { is_later: true }, Era { is_later: false }, 1)
  expect shows(report, lateness: "{i128.max_value()}", delay: "{i128.max_value()}")
}

test "a unit can be a float" {
  (first, second) = (FloatSecond { number: 1 }, FloatSecond { number: 0 })
  expect shows(report_on(first, second, 0.75), lateness: "1", delay: "2")
  expect shows(report_on(first, second, 0.001), lateness: "1000", delay: "1000")
  expect shows(report_on(first, second, F64.infinity()), lateness: "0", delay: "1")

  // The least float prints as 5e-324.
  figure = "2" + "0".repeat(323)
  expect shows(report_on(first, second, F64.from_bits(1)), lateness: figure, delay: figure)
}

fn report_on_ms(lateness: u32, unit: F64) -> Text {
  report_on(F64Milli { number: lateness }, F64Milli { number: 0 }, unit)
}

test "a float that's a hair off its decimal doesn't add a unit, or take a half down" {
  expect shows(report_on_ms(17, 0.001), lateness: "17", delay: "17")
  expect report_on_ms(17, 0.001).contains("100% within 17\n")
  expect shows(report_on_ms(250, 0.1), lateness: "3", delay: "3")
  expect shows(report_on_ms(201, 0.1), lateness: "2", delay: "3")
  expect shows(report_on_ms(1_000_000_001, 1000.0), lateness: "1000", delay: "1001")
}

test "nor does it for whole spans" {
  (first, second) = (FloatSecond { number: 3 }, FloatSecond { number: 0 })
  expect shows(report_on(first, second, 0.6), lateness: "5", delay: "5")
  expect shows(report_on(first, second, 0.3), lateness: "10", delay: "10")
  expect shows(report_on(first, second, 0.000001), lateness: "3000000", delay: "3000000")
  expect shows(report_on(first, second, 0.7), lateness: "4", delay: "5")
}

test "an error that shows in a float's print counts" {
  report = report_on(FloatSecond { number: 1 }, FloatSecond { number: 0 }, 1.0 / 3.0)
  expect shows(report, lateness: "3", delay: "4")
}

type UnitDigits = Int where 1 <= it <= 30
type UnitZeros = Int where 0 <= it <= 4

test "with any kind of span, a decimal unit gives the figures that whole numbers do" (
  digits: UnitDigits,
  zeros: UnitZeros,
  halves: u8,
) {
  micros = digits * 10.pow(zeros)

  // Rounding goes wrong at or beside a whole or a half unit. Only a late item is an example.
  number = u16(max(Int(halves) * micros / 2000 + each(-1, 0, 1), 1))
  reports = [
    report_on_ms(number, F64(micros) / 1e6),
    report_on(F32Milli { number }, F32Milli { number: 0 }, F32(micros) / 1e6),
    report_on(
      WrappedFloatMilli { number },
      WrappedFloatMilli { number: 0 },
      Seconds(F64(micros) / 1e6),
    ),
    report_on(WrappedIntMilli { number }, WrappedIntMilli { number: 0 }, Micros(micros)),
  ]

  lateness = model.nearest_units(u64(number) * 1000, u64(micros))
  delay = model.enough_units(u64(number) * 1000, u64(micros))
  for report in reports { expect shows(report, "{lateness}", "{delay}") }
}
