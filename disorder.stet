// Measures how scrambled a stream is, and recommends the smallest buffer that would have put a
// chosen share of its items in order. Use a TimeMeter for timestamps, and a KeyMeter for other
// keys.

pub module

import ./key_meter
import ./measures/count
import ./measures/profile
import ./measures/runs
import ./measures/share
import ./results
import ./time_meter
import ./timestamp

pub type TimeMeter<T: Timestamp> = time_meter.TimeMeter<T>
pub type Suggestion<T: Timestamp> = results.Suggestion<T>
pub type Late<T: Timestamp> = results.Late<T>
pub type BySource<T: Timestamp> = results.BySource<T>
pub type SourceRow<T: Timestamp> = results.SourceRow<T>
pub type Recommendation<T: Timestamp> = results.Recommendation<T>
pub trait Timestamp = timestamp.Timestamp

pub type KeyMeter<K: Ordered + Copy + Owned> = key_meter.KeyMeter<K>
pub type Displaced<K> = key_meter.Displaced<K>
pub type Item<K> = key_meter.Item<K>
pub type UnorderedKey = key_meter.UnorderedKey

pub type Count = count.Count
pub type Fraction = share.Fraction
pub type Order = runs.Order
pub type Profile = profile.Profile
pub type RunCounts = runs.RunCounts
pub type Runs = runs.Runs
pub type Share = share.Share
