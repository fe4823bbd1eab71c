#!/bin/sh
# Proves programs that add this package as a user would, since what they're asked to prove about
# their own types only shows there.
set -eu

package=$PWD
project=$(mktemp -d)
trap 'rm -rf "$project"' EXIT
cd "$project"
{ stet new . tool empty && stet add "$package" local/disorder; } >log 2>&1 || { cat log; exit 1; }

cat >src/main.stet <<'END'
import local/disorder { TimeMeter, Timestamp }

data Stamp { count: u32 }
Stamp is Ordered

Stamp is Timestamp {
  fn ticks(self) -> Int { Int(@count) }
  fn span_of(ticks: u64) -> Duration { Duration.from_ms(Int(ticks)) }
  fn ticks_in(span: Duration) -> u64 { u64(span.ms()) }
}

fn main() {
  var meter = TimeMeter<Stamp>.new()
  for count in [10, 3] { meter.add(Stamp { count: u32(count) }) }
  Console.print(meter.report(1))
}
END
stet prove
