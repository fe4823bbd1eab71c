# Reviews

## 2027-01-08, at 367a1b9

Two bugs, both with a caller's own timestamps, and both recommend too long a wait. I found none with Ints, Moments or other keys.

### Bug 1: a resolution that isn't a whole number of ticks gives too long a delay

These are video frames at 25 a second. The importing program's `stet prove` accepts the type.

```stet
import local/disorder { TimeMeter, Timestamp }

data Frame { number: u32 }
Frame is Ordered

Frame is Timestamp {
  fn ticks(self) -> Int { Int(@number) }
  fn span_of(ticks: u64) -> Duration { 40ms * Int(ticks) }
  fn ticks_in(span: Duration) -> u64 { u64(span / 40ms) }
}

fn main() {
  var meter = TimeMeter<Frame>.new(resolution: 500ms)
  for n in [100, 75, 0, 101] { meter.add(Frame { number: u32(n) }) }
  Console.print("{meter.suggest(0.75).delay}")
}
```

- **Right answer: 1s.** The latenesses are 0s, 1s, 4s and 0s, so 1s catches 3 of 4, and it's a multiple of both the resolution and a frame. Rule 2 in NOTES.md allows no longer wait. A `TimeMeter<Moment>` gives 1s for the same times and resolution.
- **It gave 1.44s,** with no warning. That's neither a multiple of 500ms nor the worst lateness. The fair delay, the split delay, needed and alone are 1.44s too, and a report in units of 500ms has "delay: 3" and not 2. A resolution of 100ms gives 1.04s. One of 40ms or 200ms rightly gives 1s.

### Bug 2: a float unit can add a whole unit to a delay

These are whole seconds, with delays as floats. `stet prove` accepts this type too.

```stet
import local/disorder { TimeMeter, Timestamp }

data Second { number: u32 }
Second is Ordered

Second is Timestamp {
  fn ticks(self) -> Int { Int(@number) }
  fn span_of(ticks: u64) -> F64 { F64(ticks) }
  fn ticks_in(span: F64) -> u64 { u64(span.to_int_clamped(0, 4294967295)) }
}

fn main() {
  var meter = TimeMeter<Second>.new()
  for n in [3, 0] { meter.add(Second { number: u32(n) }) }
  Console.print(meter.report(1, unit: 0.6))
}
```

- **Right answer: "delay: 5".** The delay is 3 without a unit, and the report says "units of 0.6". The ticket's rounding to the nearest gives 5, and so does rounding up in the unit as it's printed.
- **It gave "delay: 6",** under an example that's "5 behind". That reads as 3.6, a whole unit away, against rules 2 and 10. A unit of 0.3 gives 11 and not 10, and 0.000001 gives 3000001. Units of 0.1 and 0.001 are right.
- This is the lesser bug. The float 0.6 is a hair under the decimal, so the rules only fail for the unit as the caller wrote it and the report prints it.

### For the owner to decide

README.md or NOTES.md names each of these, so I don't count them as bugs.
- **In a unit, a report can say that no wait is needed when one is.** a:10000 b:20000 b:19600, with a share of 1 and a unit of 1000, gives "100% within 0", and "needed 0, alone 0" for b. A buffer set to any of those loses half of b's items. NOTES.md asks whether needed and alone should be rounded up. Should the profile's "within" be too?
- **Delays are rounded up, though the ticket says to the nearest.** That same report has "delay: 1" for 400. It keeps SPEC.md's promise that the delay covers the share.
- **One timestamp far in the future sets the delay.** 1000000000000, 1, 2, 3 with a share of 0.99 gets 999999999999. Ten million items after such a timestamp took about 360 MB.
- **Beyond the window, the most displaced example may not be the worst.** 10, 30, 40, 20, 50, 60, 1, 2, 0, with a window of 2 and one example, shows #6 (truly 6) and not #8 (truly 8). It does say "at least 3".
- **Sources are never forgotten.** Ten million items from a million sources took 1.2 GB.

### What I tried

All of it was from a separate program that added the package.
- 20,012 whole reports on Ints, against a model that I wrote in Python, and none differed. They mixed ties, reversed and empty streams, the least and greatest Ints, up to six sources, shares from 0 to 1, and windows, example limits, resolutions and units from 0 to their greatest. Meters were also asked partway through.
- The first and last Moments, microseconds around the epoch, and units from 1us to the longest Duration. Labels and sources with line breaks, escapes, direction marks, emoji and the name "(none)".
- Floats with both zeros, infinities and NaNs, and floats inside records, lists and tuples.
- Ten million items that were shuffled, nearly all tied, or spaced by 2^32, and three million text keys. Each took at most 16 s with its report.
- A timestamp whose ticks are out of order, which `stet prove` rightly refused.

## 2027-01-08, a second review, at 55b4b6c

I found no new kind of bug. But bug 2 above is wider than it says, since units of 0.001 and 0.1 go wrong too.

### More of bug 2: with spans in float seconds, a unit of one tick adds a unit

These are whole milliseconds, with delays in seconds. The importing program's `stet prove` accepts the type.

```stet
import local/disorder { TimeMeter, Timestamp }

data Millis { number: u32 }
Millis is Ordered

Millis is Timestamp {
  fn ticks(self) -> Int { Int(@number) }
  fn span_of(ticks: u64) -> F64 { F64(ticks) / 1000.0 }
  fn ticks_in(span: F64) -> u64 { u64((span * 1000.0).round().to_int_clamped(0, 4294967295)) }
}

fn main() {
  var meter = TimeMeter<Millis>.new()
  for n in [17, 0] { meter.add(Millis { number: u32(n) }) }
  Console.print(meter.report(1, unit: 0.001))
}
```

- **Right answer: "delay: 17".** The item is 17 ticks late, the unit is one tick, and the delay is 0.017 without a unit.
- **It gave "delay: 18",** under an example that's "17 behind", against rules 2 and 10. Of the latenesses from 1ms to 10s, 3,650 in 10,000 get a wrong delay.
- **A half can go down.** With 250 in place of 17 and a unit of 0.1, the example is "2 behind", where the ticket's rounding gives 3. Of the 100 halves up to 10s, 86 are wrong.
- With spans of `Decimal(3)`, all of those are right.

### For the owner to decide

- **Asking for the delay as the feed runs can take over a minute.** 100,000 Ints, 1,000 apart with a jitter of 200,000, took 79 s with `suggest(0.99)` after each. A million with nanosecond jitter, asked every 1,000 items, took 13 s. README.md warns of this, and its cure works: a resolution of 1000 cut the first to 0.3 s. But the default is the slow one.
- **A type of span that's too small can pass `stet prove` and a release.** README.md suggests that it's reported, and it is if `span_of` wraps. But a u32 timestamp whose `span_of` is `u16(ticks)` was accepted, and adding 70000 and then 0 panicked. The panic is in the caller's own conversion, so I don't count it as a bug.
- **Two of README.md's hints on rows can blame the wrong thing.** The figures are as specified.
  - a:10000 a:9999 b:20000 b:15000, with a resolution of 1000 and a share of 1, gives a "needed 1000, alone 1". README.md reads that as "just behind the other sources", but a trails only itself, and the report doesn't mention the resolution.
  - Nine good sources took turns with a tenth whose clock was stuck at 0. The report called a good one "most ahead", of all the late items, which README.md says may be a fast clock. The stuck one did get the first row.

### What I tried

All of it was from separate programs that added the package, and the rest behaved.
- 240 streams of up to 22,000 text, float and tuple keys, with windows from 511 to 30,000. They had jitter at the window's edge, saw teeth, reversed blocks and long ties. Every displacement matched a model in Python, and five capacities for each stream agreed with a real buffer.
- Keys that are lists, records, Bools, Chars, u64s, i128s, F32s, Durations, Decimals, ranged Ints and Frozen text.
- Timestamps that are distinct or ranged numbers, or wrap a u64, a Duration or a Moment, and every lateness and unit of a u8 span. Spans that lose precision were rightly refused, and so were wrong timestamps in programs that never ask for a report.
- README.md's examples, the demo, shares read from odd text, a copy of a meter, and four tasks that feed one meter.
- Builds for JavaScript and WebAssembly, whose reports on extreme Ints and non-ASCII keys matched the native ones. `stet prove deps`, and a caller's own claim that rests on the package's.
- Fifty million labeled items from four sources (13 s and 13 MB), three million reversed in a window that held them all (8 s), 100,000 meters at once, 2 KB keys and a 100 KB label.
