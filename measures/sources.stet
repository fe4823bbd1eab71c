// Follows a feed's lateness, and that of each source that its items came from, in plain ticks.
import ./arrivals { Arrival, times_of }
import ./breakdown { Breakdown }
import ./findings { Findings, are_findings, waits_at_most }
import ./lateness { Lateness, lateness_of }
import ./share { Share }
import ./spread { Step }

pub type Sources {
  pub readonly feed: Lateness,
  first_name: Text = "",

  // This is only kept once there's a second source. Until then it would hold three more copies of
  // the feed's counts, which programs that name no source shouldn't pay for.
  breakdown: Breakdown? = none,
  pub readonly stream: ProofOnly<List<Arrival>> = proof_only([]),
}
  claim @feed.times == times_of(@stream)
  claim if @breakdown is some(kept) {
    kept.is_of(@feed) and kept.stream == @stream
  } else {
    every item in @stream { item.source == @first_name }
  }

pub fn Sources.new(step: Step) -> Sources { Sources { feed: Lateness.new(step) } }

// Records the next item, and returns its lateness in the whole feed.
pub fn Sources.add(edit self, time: Int, name: Str) -> u64 {
  claim @stream == old @stream + [Arrival { source: name, time }]
  claim @feed.times == old @feed.times + [time]
  claim @step() == (old self).step()
  claim result == lateness_of(old @feed.times, time)

  if @feed.spread.items == 0 { @first_name = name }
  if @breakdown is none and name != @first_name {
    @breakdown = Breakdown.of_one_source(@first_name, @feed, @stream)
  }

  if edit @breakdown is some(kept) { kept.add(time, name, @feed) }
  @stream = proof_only(@stream + [Arrival { source: name, time }])
  @feed.add(time)
}

pub fn Sources.has_several(self) -> Bool { @breakdown is not none }

pub fn Sources.findings(self, share: Share) -> Findings {
  claim are_findings(result, @stream, share, @step())
  claim waits_at_most(result, @feed.spread.worst)

  found = if @breakdown is some(kept) {
    kept.findings(share, @feed)
  } else {
    Breakdown.of_one_source(@first_name, @feed, @stream).findings(share, @feed)
  }

  proof findings.none_exceeds_the_worst(found, @stream, share, @step())
  found
}

pub spec fn Sources.step(self) -> Step { @feed.spread.step }
