# disorder

A Stet package that measures how scrambled a stream is, and recommends the smallest reordering delay that would have caught a chosen share of its items.
