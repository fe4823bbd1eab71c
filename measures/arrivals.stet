// Defines what's measured of each source, for the claims to speak of. None of this is built.
import ./lateness { lateness_of, latenesses }
import ./spread { within, worst_of }

// An item's source, and its timestamp in ticks.
pub data Arrival { source: Text, time: Int }

pub spec fn times_of(stream: [Arrival]) -> [Int] { stream.map(item => item.time) }

pub spec fn times_from(stream: [Arrival], name: Text) -> [Int] {
  claim every item in stream {
    if item.source == name { result.has(item.time) }
  }

  claim every time in result {
    any item in stream { item.source == name and item.time == time }
  }

  item = stream.last() else return []
  before = times_from(stream[..stream.size - 1], name)
  if item.source == name { before + [item.time] } else { before }
}

// The sources, in the order that they were first seen.
pub spec fn names_in(stream: [Arrival]) -> [Text] {
  claim every item in stream { result.has(item.source) }
  claim every name in result {
    any item in stream { item.source == name }
  }

  claim result.all_distinct(name => name)

  item = stream.last() else return []
  before = names_in(stream[..stream.size - 1])
  if before.has(item.source) { before } else { before + [item.source] }
}

// How far each of a source's items trails the whole feed.
pub spec fn latenesses_from(stream: [Arrival], name: Text) -> [Int] {
  item = stream.last() else return []
  earlier = stream[..stream.size - 1]
  before = latenesses_from(earlier, name)
  if item.source == name { before + [lateness_of(times_of(earlier), item.time)] } else { before }
}

// How far each item trails the earlier ones from its own source.
pub spec fn own_latenesses(stream: [Arrival]) -> [Int] {
  claim result.size == stream.size

  item = stream.last() else return []
  earlier = stream[..stream.size - 1]
  own_latenesses(earlier) + [lateness_of(times_from(earlier, item.source), item.time)]
}

// The first item that has the greatest timestamp.
pub spec fn leader_of(stream: [Arrival]) -> Arrival? {
  claim (result is none) == (stream.size == 0)
  claim if result is some(leader) {
    stream.has(leader) and every item in stream { item.time <= leader.time }
  }

  item = stream.last() else return none
  leader = leader_of(stream[..stream.size - 1]) else return item
  if item.time > leader.time { item } else { leader }
}

// The number of items from other sources that trail one from this source.
pub spec fn items_trailing(stream: [Arrival], name: Text) -> Int {
  claim result >= 0

  item = stream.last() else return 0
  earlier = stream[..stream.size - 1]
  leader = leader_of(earlier) else return 0
  items_trailing(earlier, name)
    + Int(leader.source == name and item.source != name and item.time < leader.time)
}

pub proof fn unseen_has_nothing(stream: [Arrival], name: Text) {
  claim if not names_in(stream).has(name) {
    times_from(stream, name).size == 0
      and latenesses_from(stream, name).size == 0
      and items_trailing(stream, name) == 0
  }

  if stream.size > 0 { unseen_has_nothing(stream[..stream.size - 1], name) }
}

pub proof fn lone_source_is_the_feed(stream: [Arrival], name: Text) {
  require every item in stream { item.source == name }
  claim names_in(stream) == if stream.size == 0 { [] } else { [name] }
  claim times_from(stream, name) == times_of(stream) and items_trailing(stream, name) == 0
  claim latenesses_from(stream, name) == latenesses(times_of(stream))
  claim own_latenesses(stream) == latenesses(times_of(stream))

  if stream.size > 0 { lone_source_is_the_feed(stream[..stream.size - 1], name) }
}

// Each item is from just one source.
pub proof fn sources_add_up(stream: [Arrival], delay: Int) {
  claim names_in(stream).sum(name => latenesses_from(stream, name).size) == stream.size
  claim names_in(stream).sum(name => within(latenesses_from(stream, name), delay))
    == within(latenesses(times_of(stream)), delay)

  adds_up_over(names_in(stream), stream, delay)
}

proof fn adds_up_over(names: [Text], stream: [Arrival], delay: Int) {
  require names.all_distinct(name => name) and every item in stream { names.has(item.source) }
  claim names.sum(name => latenesses_from(stream, name).size) == stream.size
  claim names.sum(name => within(latenesses_from(stream, name), delay))
    == within(latenesses(times_of(stream)), delay)

  if stream.last() is some(item) and names.find_where(name => name == item.source) is some(at) {
    earlier = stream[..stream.size - 1]
    adds_up_over(names, earlier, delay)
    sum_differs_at(
      names,
      at,
      name => latenesses_from(stream, name).size,
      name => latenesses_from(earlier, name).size,
    )
    sum_differs_at(
      names,
      at,
      name => within(latenesses_from(stream, name), delay),
      name => within(latenesses_from(earlier, name), delay),
    )
  }
}

// One source's worst own lateness is no more than the worst of them all.
pub proof fn alone_is_no_worse(stream: [Arrival], name: Text) {
  claim worst_of(latenesses(times_from(stream, name))) <= worst_of(own_latenesses(stream))

  if stream.size > 0 { alone_is_no_worse(stream[..stream.size - 1], name) }
}

// No item trails its own source by more than it trails the feed.
pub proof fn own_is_no_worse(stream: [Arrival]) {
  claim worst_of(own_latenesses(stream)) <= worst_of(latenesses(times_of(stream)))

  if stream.last() is some(item) {
    earlier = stream[..stream.size - 1]
    own_is_no_worse(earlier)

    // Whichever item it trails in its source, it trails in the feed too.
    source_is_in_the_feed(earlier, item.source)
    prove lateness_of(times_from(earlier, item.source), item.time)
      <= lateness_of(times_of(earlier), item.time)
  }
}

proof fn source_is_in_the_feed(stream: [Arrival], name: Text) {
  claim every time in times_from(stream, name) { times_of(stream).has(time) }
}
