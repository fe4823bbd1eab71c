# Notes

## Open questions
- **What does it take for a delay to "catch" an item?** Here, the item trails the greatest earlier timestamp by no more than the delay, as with a watermark. Arrival times aren't given, so the delay is in the stream's own time and not the wall clock's. A buffer that also took a later item, so long as nothing greater had left it, could wait less: 1 and not 3 for the stream 10, 20, 17.
- **Is the share taken of all items, or just of the late ones?** Of all of them, since SPEC.md says "observed items".
- **Should one timestamp far in the future be set aside?** It isn't. SPEC.md measures against the greatest timestamp so far, so every item after it is late. Each late example names the item that it trails, which shows the culprit. But one timestamp that's a year ahead makes the delay a year, and the meter's memory then grows with the stream, even with a resolution. The alternative is a setting for the greatest jump to believe.
- **Should a tie end a falling run?** It does, so that equal keys never lengthen one. But then 3, 2, 1 has one falling run and 3, 2, 2, 1 has two, though both are "reversed". The alternative is to let a tie continue whichever run it's in.

## Rules that must always hold
1. The delay that I'm recommended would really have caught the share of my items that I asked for.
2. I'm never told to wait longer than that takes, apart from rounding up to a resolution that I chose.
3. Equal keys never count as disorder, and my sorted stream needs no delay and no buffer.
4. A displacement that's called exact is the true one. One that reaches beyond the window is called a lower bound, and is never more than the true one.
5. A buffer capacity that's called exact is the smallest that would have put my share of items in order. Otherwise no smaller one would have.
6. The worst examples are really my worst items, as far as the window can tell.

## Other rules
- A lower bound on a displacement is the greater keys in the window, plus one for those that have left it.
- The greatest displacement and the inversions are lower bounds as soon as any item's displacement is.
- Examples are ranked by what's known, so one that reached beyond the window is ranked by its lower bound. Among equals the earliest is kept, and an item that's in order is never an example.
- A share is rounded up to whole items. A share of 0, or an empty stream, gets a delay and a capacity of 0.
- A delay that's rounded up to the resolution stops at the worst lateness that was seen.
- A stream with no fall is "sorted", one that falls and never rises is "reversed", and any other is "mixed".
- A report replaces the control characters in keys and labels.
