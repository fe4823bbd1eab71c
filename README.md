# disorder

Events often arrive out of order. Before you choose how long to wait for the late ones, or which sort to use, you need to know how scrambled they are. This Stet package measures that. You give a *meter* your items in the order that they arrived. It tells you how disordered they were, which were the worst, and the shortest wait that would have put a chosen share of them in order.

## Getting started

Make a project and add the package to it, where DIR is the path of this folder:

```sh
stet new my_feed tool empty
cd my_feed
stet add DIR local/disorder
```

Put this in src/main.stet, and run it with `stet run src/main.stet`:

```stet
import local/disorder { TimeMeter }

fn main() {
  var meter = TimeMeter<Moment>.new()
  for (id, seconds) in [("a", 10), ("b", 20), ("c", 17), ("d", 11)] {
    meter.add(Moment.from_seconds(seconds), label: id)
  }

  most = meter.suggest(0.75)
  Console.print("Waiting {most.delay} catches {most.caught} of {most.items} events.")
  Console.print("Waiting {meter.suggest(1).delay} catches them all.")
}
```

It prints:

```text
Waiting 3s catches 3 of 4 events.
Waiting 9s catches them all.
```

Events c and d arrived after b, though they happened 3 and 9 seconds before it. So a wait of 3 seconds loses only d. To see everything that the meter found, print `meter.report(0.75)`.

For a larger example, run `stet run demo/main.stet` in this folder. It reports on a feed of 10,000 readings.

## What it measures

- An item's **lateness** is how far it trails the greatest timestamp so far.
- An item's **displacement** is how many earlier items have a greater key. **Inversions** are the sum of the displacements.
- A meter only remembers its latest keys, which are its **window**. So a displacement is `:exactly(n)`, or `:at_least(n)` if a greater key has left the window. Lateness doesn't depend on the window.
- A **rising run** goes on until a key falls. A **falling run** is two or more keys, each less than the one before. Equal keys are never disorder.

A buffer holds items back so that it can pass them on in order. You choose the **share** of all your items that it should **catch**, such as 0.99, and the meter gives the smallest setting for each of two kinds of buffer:
- The **delay** is for a buffer that holds each item until the greatest timestamp is that far past it, and turns away one that arrives further behind than that. It catches the items whose lateness is no more than the delay.
- The **capacity** is for a buffer that releases its smallest key whenever it holds more than that many items. It catches the items whose displacement is no more than the capacity. Like a displacement, it may be a lower bound.

The settings describe the items that were seen, and later ones may be worse. If you're choosing a sort, a few long runs suit a merge sort that uses runs, and few inversions suit an insertion sort.

## The meters

A `TimeMeter<Moment>` gives delays as Durations. A `TimeMeter<Int>` takes any unit, or sequence numbers, and gives a u64 in that unit. A `KeyMeter<K>` is for keys that can only be compared, such as text, tuples or floats, and refuses a NaN. You can ask a meter at any time, and go on adding.

| TimeMeter | KeyMeter | What you get |
|-|-|-|
| `new(window, examples, resolution)` | `new(window, examples)` | The defaults are 10,000 items, 5 examples and exact delays |
| `add(time, label, source)` | `add(key, label)` | The item's lateness, or from a KeyMeter its displacement. The label and the source are optional |
| `profile()` | `profile()` | Runs, items out of order, inversions and the greatest displacement |
| `most_late()`, `most_displaced()` | `most_displaced()` | The worst items, with their positions (from 0), keys and labels |
| `suggest(share)` | `capacity_for(share)` | The delay, how many items it catches and the capacity, or just the capacity |
| `by_source(share)` | | A row for each source, the fair and split delays, and the source that's most ahead |
| `report(share, unit)` | `report(share)` | The findings as text. The unit is optional |

```stet
var names = KeyMeter<Text>.new(window: 2)
for name in ["lime", "pear", "plum", "fig"] { names.add(name) }
Console.print("{names.profile().greatest_displacement}")  // at least 3
```

Short examples like that one go inside `main`. Import each name that they use, as in `import local/disorder { KeyMeter, TimeMeter }`.

A **resolution**, such as `1ms`, saves memory on a long feed. The meter then rounds each delay up to a multiple of it, but never past the worst lateness.

A share is an exact decimal from 0 to 1, with up to nine places. To read one from text, use `Fraction.read` and then `Share.of`.

## Several sources

If a feed merges sensors or partitions, one delay hides what happens to each. Name each item's source, which can be any text:

```stet
var feed = TimeMeter<Moment>.new()
for seconds in 10..13 {
  feed.add(Moment.from_seconds(seconds), source: "north")
  feed.add(Moment.from_seconds(seconds + 100), source: "south")  // Its clock is fast.
}

found = feed.by_source(1)
Console.print("{found.rows[0].name} needs {found.rows[0].needed}")  // north needs 99s
Console.print("{found.fair.delay} or {found.split.delay}")  // 99s or 0s
```

With two or more sources, `report` ends with the same findings, and as many rows as the limit on examples:

```text
By source, to catch 100%:
  fair delay: 99s, which catches 6 of 6 items
  split delay: 0s, which catches 6 of 6 items
  from north: 3 items, lost 0, needed 99s, alone 0s, ahead of 0
  from south: 3 items, lost 0, needed 0s, alone 0s, ahead of 2
  left out: 0 rows
  most ahead: south, ahead of 2 items
```

Rows go by most lost, then by greatest needed, then by which source was seen first. Each has the source's `name` and `items`, and:
- `lost`: how many of its items the feed's delay, from `suggest`, doesn't catch.
- `needed`: the smallest delay on the whole feed that catches the share of its items.
- `alone`: the delay that it would be recommended if its items were the whole feed.
- `ahead_of`: how many items from other sources trail one of its items.

There are three delays to choose from:

| Delay | It's the smallest that catches the share of | Choose it when |
|-|-|-|
| The feed's, from `suggest` | All the items, in one buffer | You need one ordered stream, and don't mind whose items are lost. It can lose all of a small source's |
| `fair` | Every source's items, in one buffer | You need one ordered stream, and every source matters. It's the longest, since the source that needs most sets it for all |
| `split` | All the items, with a buffer for each source | You only need each source's items in order. It's the shortest, since a clock that's off by a steady amount adds nothing to it. It can still lose much of one source, so look at `alone` |

An item's **own lateness** is how far it trails the greatest earlier timestamp from its source. `alone` and the split delay go by that.

To find the source that's at fault, compare the rows:
- **Allow for the resolution first.** It can put `needed` almost a whole resolution above `alone`, since rounding up stops at the feed's worst lateness for one, and at the source's own worst for the other. So with a resolution of 1000, a source that trails only itself can read "needed 1000, alone 1". A report's unit can add up to one more unit.
- **A source is behind the others** if its `needed` is above its `alone` by more than that. If its `alone` is small too, its items are mostly in order among themselves.
- **If just one source is far behind, suspect that one.** Its clock may be slow or stuck, or its items may be held up. A good source is then "most ahead", since one of them has to be.
- **If all the others are far behind, the one that's most ahead may have a fast clock.** With only two sources, the rows can't tell that from a slow or stuck clock in the other, so check both.

## A report in your unit

Give a TimeMeter's `report` a unit, and it shows latenesses and delays as whole numbers of that. A unit has the same type as the delays, such as `1ms` for Moments or `1_000_000` for Ints in nanoseconds. The default, 0, means none.

```stet
var meter = TimeMeter<Moment>.new()
for ms in [10_000, 20_000, 18_600] { meter.add(Moment.from_ms(ms)) }
Console.print(meter.report(1, unit: 1s))
```

```text
Latenesses and delays are in units of 1s. Counts go by their values before converting.
Profile:
  …
  lateness: 50% within 0, 90% within 2, 99% within 2, 100% within 2
Most late:
  #2 (1970-01-01T00:00:18.600Z) is 1 behind #1 (1970-01-01T00:00:20.000Z)
…
To catch 100%, use either:
  delay: 2, which catches 3 of 3 items
  capacity: 1 item
```

- **Every wait is rounded up,** so you can copy it into your settings. Those are the three delays, a row's needed and alone, and the profile's "within" figures. Here the late item is 1.4s behind, and a delay of 1s would miss it.
- **The late examples go to the nearest,** and a half goes up.
- Counts, and which examples and rows are shown, are the same as without a unit. So a late item can be "0 behind", and a delay that was rounded up may catch more items than it says.

## Your own timestamps

A TimeMeter takes any ordered type that's a `Timestamp`. Only a type of your own can be made one, so convert a u32 or a Duration to an Int, or wrap it. A **tick** is the smallest amount that your timestamps count in, such as a frame of video. A **span** is a lateness or a delay, in the type that you want for those. Say how many whole ticks a timestamp has, and how ticks convert to and from spans:

```stet
import local/disorder { Timestamp }

data Timecode { second: u32, frame: u8 } where frame < 25
Timecode is Ordered

Timecode is Timestamp {
  fn ticks(self) -> Int { Int(@second) * 25 + @frame }
  fn span_of(ticks: u64) -> u64 { ticks }
  fn ticks_in(span: u64) -> u64 { span }
}
```

Your program's `stet prove` or release has to prove three rules, the last two for every number of ticks up to the greatest distance between two of your timestamps:
- A greater timestamp has more ticks.
- `ticks_in` undoes `span_of`.
- Spans start at 0 and grow with the ticks.

If it reports a claim in timestamp.stet, look for a missing limit, such as `frame < 25` here, or a conversion that wraps or loses ticks.

**`stet prove` doesn't report a type of span that's too small if the conversion panics,** since the rules only cover calls that return. A u32 timestamp whose `span_of` is `u16(ticks)` passes, and then panics when you add 70000 and then 0. So check for yourself that your spans can hold the greatest distance between two timestamps.

### Resolutions and ticks

**A resolution that isn't a whole number of your ticks gives exact delays, and saves no memory,** just as if you'd given none. So for frames of 40ms, choose 480ms or 520ms, and not 500ms.
- A resolution is whole if `span_of` gives it back from its `ticks_in`. It then stands for that many ticks. `new` calls `span_of` to find out, so that has to accept the resolution's ticks without a panic, even if no two timestamps are so far apart. A float is also whole if, as printed, it's a multiple of one tick's span.
- Delays are then rounded up to a multiple of that many ticks. If `span_of` rounds, their spans can drift from the resolution's multiples: at 30 frames a second, a resolution of 66666us is two frames, and twice that reads 133333us.

### Units and floats

A report's unit works for your own timestamps too, even if it isn't a whole number of their ticks.

**A span that's a float counts as the decimal that it prints as,** and those decimals are divided exactly, so 0.017 is 17 units of 0.001. That goes for an F64, an F32, and the float beneath a distinct type. Every other kind of span is exact. The rule has two limits:
- An error that shows in print counts. `9.0 * 0.001` prints as 0.009000000000000001, which rounds up to 10 units of 0.001. So have `span_of` divide, as in `F64(ticks) / 1000.0`. Likewise, a unit of `1.0 / 3.0` is 0.3333333333333333, so a delay of 1 reads 4.
- A float is only sure to print as you wrote it for up to 15 significant digits, or 6 for an F32.

## What it costs

A meter keeps its window, up to twice as many examples as you asked for, and a count for each distinct displacement and lateness.
- `suggest` and `capacity_for` use an index, so their time only grows as the square root of the number of counts. Calling `suggest` after each of 100,000 items, which were nearly all late by different amounts, took 0.6 s in all. For a million, it took 14 s. The index adds up to a quarter to the counts' memory.
- With fine timestamps on an endless feed, the counts keep growing, so pass a resolution such as `resolution: 1ms`. The meter then keeps at most one count for each millisecond of lateness, and rounds the delay up. For your own timestamps, it has to be a whole number of ticks.
- A resolution doesn't bound the memory after a timestamp that's far in the future. Every later item trails that one, each by its own amount, and the delay is as long. Ten million such items took 420 MB, so leave out timestamps that can't be right.
- Once there's a second source, the meter also keeps about 500 bytes and the name for each source, and a count for each distinct lateness and own lateness of each. Three million items from 10,000 sources, with 200ms of jitter in microseconds, took 2 s and 190 MB with their report, or 21 MB with a resolution of 10ms. 300,000 items that each had their own source took 0.4 s and 160 MB. A source is never forgotten, so put an item's id in its label.
- With one source or none, adding items and reporting cost nothing extra. `by_source` then works on copies of the counts, so it's too slow to call after every item.
- A unit only costs anything in the report that has it. With 300,000 examples of each kind and 100,000 rows, it took that from 0.6 s to 1.1 s.
- A very large window slows `add` on a very scrambled stream. Ten million shuffled Ints took 2 s with the default window, and 30 s with one that held them all.

## What's proved

These hold for a `TimeMeter<Int>`, a `TimeMeter<Moment>` and a `KeyMeter<Int>`, with any stream and any settings. "Catches" is as defined in "What it measures".

- **The delay** catches at least the share that you asked for. **The fair delay** catches that share of every source's items, and **the split delay** catches it with a buffer for each source. Their counts of items, and of those caught, are right.
- **No smaller delay would do,** for any of the three. With a resolution, each is rounded up to a multiple of it, but never past the worst lateness (for split, the worst own lateness).
- **The lateness** that `add` returns is the true one.
- **A displacement** is exact, unless a greater key has left the window. If one has, it's a lower bound: the greater keys in the window plus one, which is never too high.
- **The profile** rightly counts the items, those out of order and those that reached beyond the window. Its inversions and greatest displacement are the sum and the greatest of the items' displacements. They're exact if all of those are, and lower bounds otherwise.
- **The runs** have the true counts and lengths. For Ints, a stream is rightly called sorted, reversed or mixed, and repeating the last key never adds a fall or a run.
- **The capacity** is never more than the share needs, and if it's called exact, it catches the share. It's exact whenever no item reached beyond the window.
- **The examples** are the worst items that are out of order, as many as the limit allows, worst first and earliest first among equals. One that reached beyond the window is ranked by its lower bound, so the truly most displaced item can be missed. Each has the right position, key, and lateness or displacement. A late one names the first item that had the timestamp which it trails.
- **The rows** of `by_source` have each source once, in the order given above, and all their figures are right. A resolution rounds needed and alone up, as it does the delays. The items add up to the feed's, and the losses to just what the feed's delay misses. The source that's called most ahead is the right one.
- **Converting to a unit** rounds any lateness or delay rightly, whether up or to the nearest. The number is less than one unit away, and is never short if it's rounded up.
- **A sorted stream,** with or without ties, has nothing out of order, no fall and no examples, and gets a delay and a capacity of 0.

## What's only tested

The proofs cover the values that calls return, and not the text of a report. These are only tested:
- That real buffers catch as many items as the definitions say, by playing streams through them.
- Reports, labels and the default settings. For a report in a unit, that includes which figures it converts, which way it rounds them, that its waits still catch their shares, and that nothing else changes.
- Other types of key, and your own timestamps, apart from the three rules that your program proves of them. A script checks that right and wrong timestamps are accepted and refused. So the rules for floats, and for resolutions that aren't whole ticks, are only tested.
- That no call panics, on up to three million items.
- That it stays fast with 300,000 items at each setting's extremes, with a source for each of 300,000 items, with three million items from 10,000 sources, and when it's asked after each of 100,000 items.

A share's range, and that a resolution or a unit isn't negative, are checked at run time.
