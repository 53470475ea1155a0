# Notes

## Open questions about the spec
None.

## Rules that must always hold
1. I am never given a date unless enough independent witnesses agree on that very year.
2. The same trees never vouch for my beam twice, however many references they are in, and whatever invisible characters their names have. No two witnesses have a tree in common, or references with the same widths. My beam's own tree never vouches for it at all, either in a reference that matches it perfectly or in one that shares a tree with that.
3. I am never given a date while another year fits about as well, or has more witnesses, even if that year is outside my window.
4. Every ring keeps its year. A missing measurement never shifts later rings, in my sample or in a reference. No comment can hide a ring between my first and my last, and closing zeros never move my date.
5. Every long enough overlap is scored and no shorter one is, on year-to-year changes and not on slow growth trends. Only a reference that isn't used is left out of the ranking, and every such reference is named.
6. A failing server never changes my answer unnoticed: the mirror steps in, or I am told that the search failed.
7. No ring, however narrow or wide, counts for more than its series' limit.
8. A recount can withhold a date but never give one. I am only given a date from my sample as I wrote it, and never while a recount that moves it gains `--min-gain` or more.
9. I am never given a date outside my window. From the same references, a window never changes a year's t-values, score or witnesses.

## Other rules that a user would notice
- A blank line in a sample is refused, even at the end, since it may be a spreadsheet's empty cell for a ring. So is a `#` with text attached, such as `#N/A`, and a line with a lone carriage return inside it.
- Any width of 0 but a closing one is a ring that's absent on the measured radius. It keeps its year, but isn't usable.
- A `?` at the end of the sample counts as the outermost ring, so the date is that ring's, even if zeros come before it.
- A bad sample, such as one with too few usable rings, is refused before any server is called.
- t-values and scores are rounded down to two places before they're compared, and t stops at 99.99. An overlap with no variation has a t of 0. So does any with a series in which most rings lie right on their trend, since its limit is 0.
- A year that only an unused reference overlaps isn't ranked. If that leaves no year, the report says that no reference has a long enough overlap.
- My beam is only recognized in a reference that has been downloaded, and in a year that's scored. So one that's excluded, beyond the circle or too short sets no other reference aside.
- "Nearest" goes by distance and then by id, even if a reference was first listed for a wider circle than it needed.
- An excluded reference isn't downloaded, so it lends no trees to its copies.
- A recount keeps the circle's witnesses and their numbers, even if some of their references aren't scored in the best year.
- The 5 usable rings on each side of a recount's change needn't overlap any reference, and the rings that it takes out needn't be usable.
- A recount that moves the date can withhold it even if its own year is in the future or outside the window, or it has fewer witnesses than a date needs.
- Of two years that tie, the report lists the earlier first. It also shows any year that its first line names, however low that ranks. If that one is outside the window, it stands above the best year, after `Outside the window:`.
- A year outside the window is only blamed if the best year meets every condition within the window, and then it comes before a miscount. The best-ranked year that's too close is named, or else the best-ranked that has more witnesses.
- With a window, a report that lists no years says that no year in the window has a long enough overlap, even if no reference was found at all.
- A YEAR may have leading zeros, but no sign or space, and `BC` has to be in capitals.
- References beyond the circle that gave a date are never seen. To hear them all, set `--first-radius` to `--max-radius`.
- Trees' names are compared without regard to case (so I, i, İ and ı are one letter, even with a dot below), to invisible characters, to spaces around them, to the kind or number of spaces between words, or to how a character was typed, such as an accented letter in two parts or a full-width digit. The invisible characters are U+2800 and Unicode's control, format and default ignorable ones, except that whitespace such as a tab counts as a space. A name with nothing else is blank, and a reference that names no tree, or a blank one, counts as damaged.
- Any failure or damaged answer sends the call on to the other server. Redirects aren't followed, and an answer may be up to 16 MiB.
- Four references are downloaded at a time. If a server fails all of a batch, the other is asked first for the rest of that circle.
- A mirror is trusted to be up to date. The report says how many references came from it, and whether it supplied the list for any circle.
