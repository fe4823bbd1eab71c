# Notes

## Rules that must always hold
1. Every wait that I'm given would really have caught the share that it speaks of, in any unit. For the delay, that's my share of all my items. For the fair delay, it's that share of every source's items, and for the split delay, of all my items with a buffer for each source.
2. For any kind of timestamp, I'm never told to wait longer than that takes, apart from rounding up to a resolution or a unit that I chose. A resolution that my `span_of` gives back stands for that many ticks, so this rule goes by ticks where my spans are rounded.
3. Equal keys never count as disorder, and my sorted stream needs no delay and no buffer.
4. A displacement that's called exact is the true one. One that reaches beyond the window is called a lower bound, and is never more than the true one.
5. A buffer capacity that's called exact is the smallest that would have put my share of items in order. Otherwise no smaller one would have.
6. The worst examples are really my worst items, as far as the window can tell.
7. The rows' items add up to the feed's, and their losses to just what the feed's delay misses.
8. A unit changes nothing but that report's text, where each figure is less than one unit away from the one that I'd get without it.

## Other rules
- A share is rounded up to whole items, source by source for needed, alone and fair. A share of 0, or an empty stream, gets delays and a capacity of 0. An empty stream has no rows.
- A stream with no fall is "sorted", one that falls and never rises is "reversed", and any other is "mixed".
- Sources' names are compared exactly. An item that names none has the empty name, which counts as a source like any other.
- A late item trails just the first item that had the greatest timestamp so far, so it counts toward at most one source's "ahead of". An item that ties with that timestamp trails nothing.
- A report names the source that's ahead of the most items, even if its row was left out, and the first seen among equals. If all have 0, it has no such line.
- A report replaces the control characters in keys, labels and sources' names, and shows the empty name as "(none)". So two sources can look alike there, though they keep their own rows.
- A unit needn't be a multiple of the resolution. It converts the figures that the resolution has already rounded.
- A negative resolution or unit panics, even if the meter is empty.
