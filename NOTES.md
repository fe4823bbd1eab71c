# Notes

## Open questions
- What's a whole number of ticks, if my spans are themselves rounded? At 30 frames a second, 66666us is the span of two frames, so it counts as whole and works as it always has. But four frames are then 133333us, which is 1us past twice the resolution, and strictly against rule 2. A meter can't tell that a span was rounded.

## Rules that must always hold
1. The delay that I'm recommended would really have caught the share of my items that I asked for.
2. For any kind of timestamp, I'm never told to wait longer than that takes, apart from rounding up to a resolution that I chose. A unit counts as one, here and in rules 7 and 8.
3. Equal keys never count as disorder, and my sorted stream needs no delay and no buffer.
4. A displacement that's called exact is the true one. One that reaches beyond the window is called a lower bound, and is never more than the true one.
5. A buffer capacity that's called exact is the smallest that would have put my share of items in order. Otherwise no smaller one would have.
6. The worst examples are really my worst items, as far as the window can tell.
7. The fair delay would really have caught my share of every source's items, and no shorter one would, apart from my resolution.
8. So would the split delay, of all my items, with a buffer for each source.
9. The rows' items add up to the feed's, and their losses to just what the feed's delay misses.
10. A figure in my unit is less than one unit away from the figure that I'd get without it.
11. A unit changes nothing but that report's text.
12. A report never shows a wait that's too short for the share that it speaks of, in any unit.

## Other rules
- A delay "catches" an item that's within its watermark, even though a buffer could sometimes still put a later one in order.
- A share is of all items, and not just of the late ones.
- A tie ends a falling run, so 3, 2, 2, 1 has two.
- A timestamp far in the future isn't set aside, since a real buffer would believe it too.
- A lower bound on a displacement is the greater keys in the window, plus one for those that have left it.
- The greatest displacement and the inversions are lower bounds as soon as any item's displacement is.
- Examples are ranked by what's known, so one that reached beyond the window is ranked by its lower bound. Among equals the earliest is kept, and an item that's in order is never an example.
- A share is rounded up to whole items, source by source for needed, alone and fair. A share of 0, or an empty stream, gets delays and a capacity of 0. An empty stream has no rows.
- A delay that's rounded up to the resolution stops at the worst lateness that was seen. That's the feed's worst for its delay, needed and fair, the source's worst own lateness for alone, and the worst own lateness of any item for split. Counts are exact all the same.
- A stream with no fall is "sorted", one that falls and never rises is "reversed", and any other is "mixed".
- A source is any text, compared exactly. An item that names none has the empty name, which counts as a source like any other.
- A late item trails just the first item that had the greatest timestamp so far, so it counts toward at most one source's "ahead of". An item that ties with that timestamp trails nothing.
- Rows go by most lost, then by greatest needed, then by which source was seen first.
- With two or more sources, a report ends with a section on them. It has both delays with their counts, as many rows as the limit on examples, and how many rows it left out, even if that's 0.
- That section names the source that's ahead of the most items, even if its row was left out, and the first seen among equals. If all have 0, it has no such line.
- A report replaces the control characters in keys, labels and sources' names, and shows the empty name as "(none)". So two sources can look alike there, though they keep their own rows.
- A report on timestamps can have a unit. It rounds the three delays, needed, alone and the profile's "within" figures up to whole units. The late examples go to the nearest, and a half goes up.
- A unit is a span, and needn't be a whole number of a timestamp's ticks, or a multiple of the resolution. It converts the figures that the resolution has already rounded.
- A unit of 0 means none. A negative one panics, as a negative resolution does, even if the meter is empty.
