#!/bin/sh
# Proves programs that add this package as a user would, since what they're asked to prove about
# their own types only shows there.
set -eu

package=$PWD
project=$(mktemp -d)
trap 'rm -rf "$project"' EXIT
cd "$project"
{ stet new . tool empty && stet add "$package" local/disorder; } >log 2>&1 || { cat log; exit 1; }

status=0

# Proves src/main.stet. The verdict is "accepted", or "refused" for a claim on Timestamp.
check() {
  if stet prove >log 2>&1; then
    verdict=accepted
  elif grep -q 'timestamp.stet:[0-9]*: this claim is false' log; then
    verdict=refused
  else
    verdict=broken
  fi

  if [ "$verdict" != "$1" ]; then
    echo "$2: should be $1, and is $verdict"
    tail -n 5 log
    status=1
  fi
}

# Takes the verdict, a name, and then a timestamp's fields, ticks, span type, span_of and ticks_in.
check_timestamp() {
  cat >src/main.stet <<END
import local/disorder { TimeMeter, Timestamp }

type Seconds = distinct F64

data Stamp $3
Stamp is Ordered

Stamp is Timestamp {
  fn ticks(self) -> Int { $4 }
  fn span_of(ticks: u64) -> $5 { $6 }
  fn ticks_in(span: $5) -> u64 { $7 }
}

fn main() {
  var meter = TimeMeter<Stamp>.new()
  meter.add(Stamp {})
  Console.print(meter.report(1))
}
END
  check "$1" "$2"
}

count='{ count: u32 = 0 }'
timecode='{ second: u32 = 0, frame: u8 = 0 }'
frames='Int(@second) * 25 + @frame'

# A type is accepted if its spans are right for every distance that two of its values can be apart.
check_timestamp accepted "a timecode" "$timecode where frame < 25" "$frames" u64 ticks span
check_timestamp accepted "Int spans" "$count" 'Int(@count)' Int 'Int(ticks)' 'u64(span)'
check_timestamp accepted "milliseconds" "$count" 'Int(@count)' \
  Duration 'Duration.from_ms(Int(ticks))' 'u64(span.ms())'
check_timestamp accepted "days" '{ day: u16 = 0 }' 'Int(@day)' \
  Duration '24h * Int(ticks)' 'u64(span / 24h)'
check_timestamp accepted "spans that just fit" '{ count: i8 = 0 }' 'Int(@count)' \
  u8 'u8.wrap(ticks)' 'u64(span)'
check_timestamp accepted "spans of a private float type" "$count" 'Int(@count)' \
  Seconds 'Seconds(F64(ticks))' 'u64(F64(span).to_int_clamped(0, 4294967295))'

check_timestamp refused "ticks out of order" "$timecode" "$frames" u64 ticks span
check_timestamp refused "spans that round down" "$count" 'Int(@count)' u64 'ticks / 2' 'span * 2'
check_timestamp refused "spans that just don't fit" '{ count: i16 = 0 } where -128 <= count <= 128' \
  'Int(@count)' u8 'u8.wrap(ticks)' 'u64(span)'
check_timestamp refused "spans that are only wrong between two distances" '{ ten: u8 = 0 }' \
  'Int(@ten) * 10' u64 'ticks / 10' 'span * 10'

# A caller compares spans, so they have to start at 0 and grow with the ticks.
check_timestamp refused "spans that start at 1" "$count" 'Int(@count)' u64 'ticks + 1' 'span - 1'
check_timestamp refused "negated spans" "$count" 'Int(@count)' Int '-Int(ticks)' 'u64(span.abs())'
check_timestamp refused "spans out of order" '{ count: u8 = 0 }' 'Int(@count)' \
  u8 'u8.wrap(ticks) *% 255' 'u64(span *% 255)'
check_timestamp refused "spans that wrap below 0" "$count" 'Int(@count)' \
  i32 'i32.wrap(ticks)' 'u64(u32.wrap(span))'

# The meters' own claims can't be proved for these keys, so a program mustn't be asked to.
cat >src/main.stet <<'END'
import local/disorder { KeyMeter }

fn main() {
  var texts = KeyMeter<Text>.new(), floats = KeyMeter<F64>.new()
  texts.add("fig")
  floats.add(0.5)
  Console.print("{texts.report(1)}\n{floats.report(1)}")
}
END
check accepted "text and float keys"

# Prints README.md's first block in a language.
first_block() {
  awk -v start='```'"$1" 'inside && $0 == "```" { exit } inside; $0 == start { inside = 1 }' \
    "$package/README.md"
}

first_block stet >src/main.stet
stet run src/main.stet >printed
first_block text | diff - printed || { echo "README.md's example doesn't run as shown"; status=1; }

exit $status
