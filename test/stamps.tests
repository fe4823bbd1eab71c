// Timestamps of a caller's own types. Each has something awkward about it, for the tests to try.
import disorder { Timestamp }
import ./model { SmallKey }

// With so few frames in a second, generated streams have ties.
const frames_per_second = 3

pub type PartOfSecond = Int where 0 <= it < frames_per_second
pub type FrameCount = distinct Int

// It has two fields, and its spans are a distinct type.
pub data Timecode { second: SmallKey, frame: PartOfSecond }
pub Timecode is Ordered

pub Timecode is Timestamp {
  fn ticks(self) -> Int { @second * frames_per_second + @frame }
  fn span_of(ticks: u64) -> FrameCount { FrameCount(Int(ticks)) }

  // This accepts a negative span, so that only the meter can refuse one.
  fn ticks_in(span: FrameCount) -> u64 { u64(Int(span).abs()) }
}

// Most Durations aren't a whole number of its ticks.
pub data Day { number: u16 }
pub Day is Ordered

pub Day is Timestamp {
  fn ticks(self) -> Int { @number }
  fn span_of(ticks: u64) -> Duration { 24h * Int(ticks) }
  fn ticks_in(span: Duration) -> u64 { u64(span / 24h) }
}

// Its spans are in attoseconds, so they outgrow 64 bits.
pub data WideSecond { number: u16 }
pub WideSecond is Ordered

const attoseconds_per_second: i128 = 1_000_000_000_000_000_000

pub WideSecond is Timestamp {
  fn ticks(self) -> Int { @number }
  fn span_of(ticks: u64) -> i128 { attoseconds_per_second * ticks }
  fn ticks_in(span: i128) -> u64 { u64(span / attoseconds_per_second) }
}

// Its one tick is the widest span of any integer type.
pub data Era { is_later: Bool }
pub Era is Ordered

pub Era is Timestamp {
  fn ticks(self) -> Int { Int(@is_later) }
  fn span_of(ticks: u64) -> i128 { i128.max_value() * ticks }
  fn ticks_in(span: i128) -> u64 { u64(span / i128.max_value()) }
}

// Its spans are floats that are always whole.
pub data FloatSecond { number: u8 }
pub FloatSecond is Ordered

pub FloatSecond is Timestamp {
  fn ticks(self) -> Int { @number }
  fn span_of(ticks: u64) -> F64 { F64(ticks) }
  fn ticks_in(span: F64) -> u64 { u64(span.to_int_clamped(0, 255)) }
}

// It counts milliseconds, and its spans are in seconds.
pub data F64Milli { number: u32 }
pub F64Milli is Ordered

pub F64Milli is Timestamp {
  fn ticks(self) -> Int { @number }
  fn span_of(ticks: u64) -> F64 { F64(ticks) / 1000.0 }
  fn ticks_in(span: F64) -> u64 { milliseconds_in(span) }
}

fn milliseconds_in(seconds: F64) -> u64 {
  u64((seconds * 1000.0).round().to_int_clamped(0, u32.max_value()))
}

// These three count milliseconds too. The last two have spans that don't print as what they hold.
pub data F32Milli { number: u16 }
pub data WrappedFloatMilli { number: u16 }
pub data WrappedIntMilli { number: u16 }
pub F32Milli is Ordered
pub WrappedFloatMilli is Ordered
pub WrappedIntMilli is Ordered

pub type Seconds = distinct F64
pub type Micros = distinct Int

pub Seconds is Shown {
  fn text(self) -> Text { "{F64(self).to_fixed(1)}s" }
}

pub Micros is Shown {
  fn text(self) -> Text { (F64(self) / 1e6).to_fixed(1) }
}

pub F32Milli is Timestamp {
  fn ticks(self) -> Int { @number }
  fn span_of(ticks: u64) -> F32 { F32(ticks) / 1000.0 }
  fn ticks_in(span: F32) -> u64 { milliseconds_in(F64(span)) }
}

pub WrappedFloatMilli is Timestamp {
  fn ticks(self) -> Int { @number }
  fn span_of(ticks: u64) -> Seconds { Seconds(F64(ticks) / 1000.0) }
  fn ticks_in(span: Seconds) -> u64 { milliseconds_in(F64(span)) }
}

pub WrappedIntMilli is Timestamp {
  fn ticks(self) -> Int { @number }
  fn span_of(ticks: u64) -> Micros { Micros(Int(ticks) * 1000) }
  fn ticks_in(span: Micros) -> u64 { u64(Int(span) / 1000) }
}

// A frame of video, which lasts 40ms.
pub data Frame { number: u16 }
pub Frame is Ordered

pub Frame is Timestamp {
  fn ticks(self) -> Int { @number }
  fn span_of(ticks: u64) -> Duration { 40ms * Int(ticks) }
  fn ticks_in(span: Duration) -> u64 { u64(span / 40ms) }
}

// These two are frames of 40ms as well. The first counts a part of a tick as a whole one, and the
// second has spans that can be a hair off, as with 1.4000000000000001 for 35 frames.
pub data BegunFrame { number: u8 }
pub data FloatFrame { number: u8 }
pub BegunFrame is Ordered
pub FloatFrame is Ordered

pub BegunFrame is Timestamp {
  fn ticks(self) -> Int { @number }
  fn span_of(ticks: u64) -> u64 { 40 * ticks }
  fn ticks_in(span: u64) -> u64 { span.ceil_div(40) }
}

pub FloatFrame is Timestamp {
  fn ticks(self) -> Int { @number }
  fn span_of(ticks: u64) -> F64 { F64(ticks) * 0.04 }
  fn ticks_in(span: F64) -> u64 { u64((span / 0.04).round().to_int_clamped(0, 255)) }
}

// There are 30 of these in a second, so most of their spans are rounded.
pub data Thirtieth { number: u8 }
pub Thirtieth is Ordered

pub Thirtieth is Timestamp {
  fn ticks(self) -> Int { @number }
  fn span_of(ticks: u64) -> Duration { 1s * Int(ticks) / 30 }
  fn ticks_in(span: Duration) -> u64 { u64((span * 30 + 500ms) / 1s) }
}
