// Says when a TimeMeter's parts agree, which its claims take as their condition. None of this is
// built.

part of time_meter

// The meter's parts have all seen the same stream. KeyMeter.is_valid says why this isn't claimed of
// every value of the type.
pub spec fn TimeMeter.is_valid(self) -> Bool {
  @keys.is_valid()
    and @ticks_seen().size == @seen().size
    and (every at, time in @seen() { @ticks_seen()[at] == time.ticks() })
    and (if @leader is some(item) {
      is_leader(item, @seen(), @seen().size)
    } else {
      @seen().size == 0
    })
    and @has_true_examples()
}

spec fn TimeMeter.has_true_examples(self) -> Bool {
  @worst.is_valid()
    and @worst.limit == @example_limit()
    and @worst.scores() == latenesses(@ticks_seen())
    and every entry in @worst.entries {
      entry.position == entry.example.item.position
        and is_in_stream(entry.example, @seen(), @ticks_seen())
    }
}

// The example has the timestamp and the lateness of the item at its position, and names the item
// that was leading then.
spec fn is_in_stream<T: Timestamp>(late: Late<T>, times: [T], ticks: [Int]) -> Bool {
  at = late.item.position
  times.get(at) == late.item.key
    and late.lateness >= 0
    and latenesses(ticks).get(at) == T.ticks_in(late.lateness)
    and is_leader(late.behind, times, at)
}

// Of the items before position `end`, this is the first that has the greatest timestamp.
spec fn is_leader<T: Timestamp>(item: Item<T>, times: [T], end: Int) -> Bool {
  0 <= item.position < end <= times.size
    and times[item.position] == item.key
    and (every at in 0..item.position { times[at] < item.key })
    and every at in 0..end { times[at] <= item.key }
}
