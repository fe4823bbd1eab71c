// Follows a feed's lateness, and that of each source that its items came from, in plain ticks.
import ./breakdown { Breakdown, Findings }
import ./lateness { Lateness }
import ./share { Share }
import ./spread { Resolution }

pub type Sources {
  pub readonly feed: Lateness,
  first_name: Text = "",

  // This is only kept once there's a second source. Until then it would hold three more copies of
  // the feed's counts, which programs that name no source shouldn't pay for.
  breakdown: Breakdown? = none,
}

pub fn Sources.new(resolution: Resolution) -> Sources { Sources { feed: Lateness.new(resolution) } }

// Records the next item, and returns its lateness in the whole feed.
pub fn Sources.add(edit self, time: Int, name: Str) -> u64 {
  if @feed.spread.items == 0 { @first_name = name }
  if @breakdown is none and name != @first_name {
    @breakdown = Breakdown.of_one_source(@first_name, @feed)
  }

  if edit @breakdown is some(kept) { kept.add(time, name, @feed) }
  @feed.add(time)
}

pub fn Sources.has_several(self) -> Bool { @breakdown is not none }

pub fn Sources.findings(self, share: Share) -> Findings {
  if @breakdown is some(kept) { return kept.findings(share, @feed) }
  Breakdown.of_one_source(@first_name, @feed).findings(share, @feed)
}
