# ringdate

Finds the year in which a timber sample's outermost ring grew. It downloads reference series from an archive, searching outward from the building, and slides the sample along them. It proposes a date only when independent references agree and the year clearly beats its rival, and withholds it if the rings may be miscounted.

## Running it

`stet build` writes tmp/main. The demo has a made-up beam and archive:

    python3 -m http.server 8000 --bind 127.0.0.1 --directory demo/archive &
    tmp/main demo/beam.txt --latitude 52.19 --longitude -1.71 --archive http://127.0.0.1:8000

Once the server has started, that prints the following, and then three weaker candidates.

    Proposed date: the outermost ring grew in AD 1487.

    Sample:   88 rings, 86 of them usable
    Searched: 100 km, and found 5 references making 4 witnesses
    Needed:   3 witnesses with t >= 3.50, and a lead of 2.00 over the rival
    Recounts: a gain of 0.30 withholds the date

    Best year: AD 1487, score 7.33, 4 witnesses
      witness      t  rings    km  reference
            1   6.28     86    13  abbey-nave
            1   9.00     86    13  abbey-roofs
            2   7.04     84    32  tithe-barn
            3   5.77     76    70  water-mill
            4   5.95     74    74  guildhall

    Strongest rival: AD 1494, score 3.71, 3 witnesses
      witness      t  rings    km  reference
            1   3.67     86    13  abbey-roofs
            3   3.57     83    70  water-mill
            4   3.90     67    74  guildhall

The sample has one width on each line, innermost ring first, in any unit. Write `?` for a ring that wasn't measured. A comment line begins with `#` and a space, and may only stand above the first ring, where a `?` is a ring too. A file holds one beam. Its last ring can't be 0, since padding would make the date late, so write `?` for a last ring that's known to be there. `--mirror URL` names a copy of the archive, `--exclude ID` leaves a reference out, and `--help` lists the thresholds. The report puts `(not found)` after an excluded id that no list placed within its circle, so one that lies beyond the last circle is marked too.

With ring 76 left out of that beam, there's no date, and the report says where to look:

    Recount: AD 1487, score 7.44, 4 witnesses, with 1 ring added after ring 75

It exits with 0 if it proposes a date, 1 if it doesn't, 2 for a bad sample or option, and 3 if neither server could supply something.

## A window of years

`--earliest YEAR` and `--latest YEAR` bound the year of the outermost ring, both ends included, and either may be given alone. A YEAR is a whole number from 1 to 9999, and means AD unless `BC` follows it directly, as in `50BC`. Anything else is refused, and so is a window that runs backward. With `--earliest 1450 --latest 1490`, the demo's report gains this line:

    Window:   AD 1450 to AD 1490

The report lists the best five years in the window, and only the best of those can be proposed. If no year in the window has a long enough overlap, the search widens, and may end with no years to list.

A window doesn't lower the bar for a date. Years outside it are still scored, and one that fits about as well, or has more witnesses, still blocks the date. The report then shows that year. For example, `--earliest 1490 --latest 1500` misses the demo's true year, and doesn't give the chance match at AD 1494:

    No date: the best year doesn't clearly beat AD 1487, which is outside the window.

A window changes no year's figures within a circle. But the search may go on to a wider circle than it would have, whose references can change them.

## The method

1. The search starts at 50 km, and doubles until there's a date or it has covered 400 km.
2. In every series, each ring's log width is measured from a straight line that's fitted to the 11 years around it. That removes the slow trends, and gives the ring's index. An index farther from 0 than the series' limit counts as the limit, with its own sign. The limit is three times the median of the absolute indexes of all the series' usable rings.
3. Each position where the sample and a reference share 50 usable rings or more gets a t-value, from their correlation.
4. References whose lists of widths are equal, gaps included and whatever their years, each count as having all of one another's trees.
5. Witnesses are formed afresh for each circle. First, a reference whose t reaches 99.99 in any year, in the window or not, is taken to be the sample itself. It's set aside, with every reference that shares a tree with it. They count as found, but play no part in any ranking, score, recount or table, and the report names them after `Not used:` as the sample's own tree. The other references found so far are taken in order of how many different trees they have, fewest first, then nearest first, then by id. One that shares no tree with any witness so far starts a new one. One that shares trees with just one witness joins it, and brings all its trees. One that shares trees with two or more, such as a regional master chronology, plays no part in any year's ranking, score or table, and the report names it after `Not used:`.
6. A witness speaks through its best reference, and agrees on a year if its t reaches 3.5. Witnesses are numbered by their nearest reference.
7. A year's score is the mean t of its three best witnesses (or as many as `--witnesses` asks for), counting 0 for one that's lacking or negative.
8. The best year in the window, or of all if there's no window, is proposed if three witnesses agree on it, it scores at least 2 above every other year, no other year has more witnesses, and it isn't in the future. The other years include those outside the window.
9. Even then, the date is withheld if a recount that moves it scores at least 0.30 (`--min-gain`) above the best year.

A recount is the sample with 1 or 2 unmeasured rings added after some ring, or the next 1 or 2 taken out, and at least 5 usable rings left on each side. Rings are numbered from 1 at the innermost, counting each `?`, and keep their indexes. A recount moves the date if the innermost ring keeps the year that the best year gives it, and keeps the date if the outermost does. It's scored as a year is, from just the references that are scored in the best year, but is never a rival or a date. The strongest of each kind has the highest score, and a tie goes to fewer rings changed, then to adding, then to the outer place. The report shows it if it withheld the date, or if it scores at least `--min-lead` above every scored year, in the window or not, and has as many witnesses as a date needs.

A proposed date is statistical evidence, and is the year of the last ring, which may be well before the felling. In trials on made-up data, about one unrelated beam in 1,500 got a date from 3 references, and one in 250 from 60. A ring that's 100 times narrower or wider than usual still makes a false date likelier, since it bends its neighbors' trends, so run such a sample again with `?` for that ring. The command hasn't been tried on real timber.

Recounts have their limits:
- A recount only says roughly where to look, and its year can be wrong. Check the wood, correct the sample and run it again.
- A slip in the last few rings often goes unnoticed.
- Recounts can miss a slip of three or more rings, one beyond the references' years, or a false ring when the overlap is barely long enough.
- A well-counted beam is sometimes refused, as about one in eight was in a trial on made-up data. Once the wood is checked, a higher `--min-gain` dates it.

Some mistakes in the data go unnoticed:
- An end mark such as `9.99` is read as a width, and makes the date a year late, so take it off.
- A name must stand for one tree throughout the archive. A placeholder such as `unknown` counts as a tree. `oak-01` and `oak-1` are two trees, so references that spell one tree both ways can count as two witnesses.
- A trimmed or remeasured copy of your beam may fall short of a t of 99.99, and need `--exclude`.

## The archive's protocol

`GET /references.json?latitude=52.19&longitude=-1.71&radius_km=50` lists at least the references within that circle. The command leaves out any that are farther, so a static file will do.

    {"references": [{"id": "tithe-barn", "latitude": 52.05, "longitude": -1.3}]}

`GET /references/tithe-barn.json` returns one. It names the trees that it was built from, and has a width or null for every year. Year 0 is 1 BC.

    {"id": "tithe-barn", "trees": ["barn-1", "barn-2"], "first_year": 1385, "last_year": 1388, "widths": [2.1, null, 1.84, 2.3]}

A server that's busy or silent gets three tries of 10 s each for every call.

A server may limit its callers by answering 429, which doesn't use up one of those tries. The command then waits until no other call is under way, and holds the others back while it repeats that one. Before each repeat it waits as long as `Retry-After` asks, or a second if there's none. It gives up on that server after three 429s running that the call got while it was alone.

A call is given up sooner if the server asks it for more than 36 s of waiting in all, for whatever reason. Time spent waiting for other calls doesn't count.

No date is proposed while a reference can't be fetched from either server, since it might have supported a rival. To go on without it, name it with `--exclude`.

## What's proved

The proofs show that the command follows its method, and not that the method finds the true year. They cover every input on which it doesn't panic. All of the rules below rely on these things, which are only tested:
- Reading the options, the servers' JSON and the year from the clock.
- The formulas for a trend, a t-value and a distance.
- Wording the report, including the year that it prints.
- That the command never panics, and that it finishes.

**The date**
- A proposed year has the required number of supporting references. They all reach the threshold in that very year, and no two list the same tree or have the same widths.
- A proposed year leads every other scored year by the required margin, so it never wins a tie. No other year has more witnesses, and it isn't after the current year.
- A year that meets all the conditions is proposed, unless a recount withholds it. Which other reason is given for no date is only tested.
- A year's score is the best mean t that the required number of different witnesses can give it, rounded down. A witness that's lacking or negative counts as 0.

**The witnesses**
- No two witnesses have a tree in common, or references with the same widths. "The same widths" means exactly equal lists, so a copy that's trimmed or in another unit is only recognized by its trees' names. Which spellings make the same tree is only tested.
- A reference whose t reaches 99.99 in any scored year is in no witness, and nor is one that shares a tree with it. That a copy of the sample reaches 99.99 is only tested.
- Each reference is set aside, starts a witness, joins one or goes unused just as step 5 says. That the nearest goes first in a tie, and then the first by id, is only tested.
- A reference that isn't used adds no year to the ranking, and nothing to a year's score or witnesses. That the report names it, and leaves it out of the tables, is only tested.

**The window**
- A proposed year is never outside the window. It has the required lead over the scored years outside the window too, and none of those has more witnesses.
- Every scored year in the window is ranked, best first, and no year outside it is ranked with them. With no window, that's every scored year. That the report lists the first five is only tested.
- From the same references, a year has the same t-values, score and witnesses whatever the window is. A window that makes the search go wider can still change them.
- A YEAR that's accepted is from 1 to 9999, and is read as that year AD, or BC if it says so. That each such year is accepted, and a backward window refused, are only tested.

**Recounts**
- No date is given while any recount that moves it gains `--min-gain` or more. That doesn't prove the count right: recounts can miss a slip of three or more rings, or one in rings that no reference covers.
- A date is withheld as miscounted only if the best year meets all the other conditions, and such a recount does gain that much.
- A proposed year is always the best year of the sample as it was written, so a recount never gives a date.
- The strongest recount of each kind leaves 5 usable rings on each side, and is scored as a year is. No other of its kind beats it, in score or in a tie.
- A recount is only picked for the report if it withheld the date, or has the required lead over every scored year, in the window or not. That it also needs a date's witnesses, and that each such recount is shown, are only tested.
- A recount is scored against just the references that are scored in the best year and share enough rings with it. Each ring is compared in the year that the recount gives it. The rings on each side of the change are added up separately, and it's only tested that this gives the same t as writing the recounted sample out.

**The rings**
- Each line of the sample from the first ring on takes one year, with that line's width, or a gap for a `?`. So no comment can hide a ring there, and a value such as `#N/A` is never taken for a comment.
- A sample in UTF-8 is refused just when a line below the opening comments isn't a ring, its last ring is 0, or it has fewer usable rings than the minimum overlap. So closing zeros never move a date. Which line the message names is only tested.
- A reference keeps every tree that the server named, and every width in its year. Once its JSON is read, it's refused just when it has another id, its widths don't fill its years, or it names no tree or a blank one.
- A ring gets an index just when it and two others within five years have widths above 0. The index comes from its own width and the 11 years around it, and is cut back to the series' limit only if it's beyond it. That the limit is three times the median is only tested.
- A year is scored against a reference just when they share enough usable rings, and its t comes from those rings alone.

**The search**
- The search uses the place, largest radius, exclusions, thresholds and window in the options. It doesn't end without a date before its largest radius.
- It judges every reference that a list put within its circle and that isn't excluded, once and as it was downloaded, and no others. An excluded id counts as not found just when no list put it within its circle.
- A list or a download is only given up once it has failed at the archive and at any mirror. If the mirror supplied any circle's list, that's recorded for the report. That each call goes to the right server and address, and is credited to that server, is only tested.
- If a list or a download is given up, the command exits with 3 and prints no report. A search that ends with a date exits with 0, and one that ends without exits with 1.

## What's only tested

Besides what's named above:
- The figures in the demo's report, which are compared with a plain model of trends, t-values and scores.
- How witnesses are formed from start to finish, which is compared with a plain model, and how they're numbered.
- That the circles start at the first radius, double, and stop at the first date.
- The retries, time limits and size limit, and which server is asked first. That includes simulated faults, and servers that limit their callers.
- The options' defaults, and the report's tables.
- Size: a 300-ring sample against 1,000 references of 1,000 years each takes about 1.5 s of computing, and 70 MB, or up to 90 MB if some aren't used. It can take nearly twice as long if all the references overlap the best year and the date is withheld. The tests run both, and one reference of 16 MiB, but don't check time or memory.
