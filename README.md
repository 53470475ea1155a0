# ringdate

ringdate finds the year in which the outermost ring of an old beam grew. Trees in one region share their weather, so they share a pattern of wide and narrow rings. You give the command your beam's ring widths, which are the *sample*, and the place where its building stands. It downloads *references*, which are series of ring widths whose years are known, from an archive, and looks for the year in which the sample fits them.

It proposes a date only when independent references agree, and that year fits clearly better than any other. It withholds the date if your rings may be miscounted.

## Dating a beam

The demo has a made-up beam and archive. In this folder, build the command, and serve the demo's archive until you press Ctrl-C:

    stet build
    python3 -m http.server 8000 --bind 127.0.0.1 --directory demo/archive

Then date the beam from a second terminal, in the same folder:

    tmp/main demo/beam.txt --latitude 52.19 --longitude -1.71 --archive http://127.0.0.1:8000

That prints this report:

    Proposed date: the outermost ring grew in AD 1487.

    Sample:   88 rings, 86 of them usable
    Searched: 100 km, and found 5 references making 4 witnesses
    Needed:   3 witnesses with t >= 3.50, and a lead of 2.00 over the rival
    Recounts: a gain of 0.30 withholds the date

    Best year: AD 1487, score 7.33, 4 witnesses
      witness      t  rings    km  reference
            1   6.28     86    13  abbey-nave
            1   9.00     86    13  abbey-roofs
            2   7.04     84    32  tithe-barn
            3   5.77     76    70  water-mill
            4   5.95     74    74  guildhall

    Strongest rival: AD 1494, score 3.71, 3 witnesses
      witness      t  rings    km  reference
            1   3.67     86    13  abbey-roofs
            3   3.57     83    70  water-mill
            4   3.90     67    74  guildhall

    Also: AD 1505, score 2.17, 0 witnesses

    Also: AD 1528, score 1.98, 0 witnesses

    Also: AD 1446, score 1.86, 0 witnesses

### Reading the report

The report lists the five best years for the outermost ring. Under each are the references that support it, with how many rings they share with the sample, and how far they are from the building. The report and this page use these words:

- A ring is *usable* if it and two others within five years of it have widths above 0.
- A *circle* is the area within some distance of the building. The search tries wider and wider circles, and the report gives the last.
- *t*, or the t-value, says how well the sample fits one reference in one year. Higher is better.
- A *witness* is a group of references that share trees. They aren't independent, so they count once. Above, the abbey's two references are one witness.
- A year is *scored* if the sample would then share enough usable rings with some reference. Its *score* is the mean t of its best witnesses.
- The *rival* is the year with the next best score, and the *lead* is how far the best year scores above it.
- A *recount* is the sample with a ring or two added or taken out, as if you had miscounted. Its *gain* is how far it scores above the best year.

For example, this leaves ring 76 out of the demo's beam, and passes the rest on standard input:

    sed 77d demo/beam.txt | tmp/main - --latitude 52.19 --longitude -1.71 --archive http://127.0.0.1:8000

Now there's no date, and the report says where to look:

    Recount: AD 1487, score 7.44, 4 witnesses, with 1 ring added after ring 75

The command exits with 0 if it proposes a date, 1 if it doesn't, 2 for a bad sample or option, and 3 if it couldn't get something from the archive or from any mirror.

### Your own beam

Write one width on each line, innermost ring first, in any unit. A file holds one beam. Write `?` for a ring that wasn't measured. The last ring can't be 0, since padding would make the date late, so write `?` for a last ring that's known to be there.

A comment line begins with `#` and a space. It may only stand above the first ring, and a `?` counts as a ring there too.

`--mirror URL` names a copy of the archive, which is asked for whatever the archive can't supply. `--help` lists the thresholds.

`--exclude ID` leaves a reference out. The report puts `(not found)` after that id unless the archive's list for some circle placed it within that circle. So a mistyped id is marked, and so is one that lies beyond the last circle.

### A window of years

If you know roughly when the outermost ring grew, give a *window* of years with `--earliest YEAR` and `--latest YEAR`. Both ends are included, and either may be given alone. A YEAR is a whole number from 1 to 9999, and means AD unless `BC` follows it directly, as in `50BC`. Anything else is refused, and so is a window that runs backward. With `--earliest 1450 --latest 1490`, the demo's report gains this line:

    Window:   AD 1450 to AD 1490

The report lists the best five years in the window, and only the best of those can be proposed.

A window doesn't lower the bar for a date. Years outside it are still scored, and one that fits about as well, or has more witnesses, still blocks the date. The report then shows that year. For example, `--earliest 1490 --latest 1500` misses the demo's true year, and doesn't give the chance match at AD 1494:

    No date: the best year doesn't clearly beat AD 1487, which is outside the window.

A window changes no year's figures within a circle. But if it leaves a circle without a date, the search goes on to a wider one, whose references can change them. If no year in the window is scored in any circle, the report has no years to list.

## The method

The first circle has a radius of 50 km. The radius doubles until there's a date, or 400 km have been searched. Each circle is judged afresh, from all the references that have been found so far.

### Comparing the sample with a reference

1. In every series, the logarithm of each usable ring's width is measured from a straight line that's fitted to the 11 years around it. That removes the slow trends of growth, and gives the ring's *index*.
2. Each series has a *limit*, which is three times the median of its absolute indexes. An index that's farther from 0 counts as the limit, with its own sign.
3. The sample is slid along the reference. Each position where they share 50 usable rings or more gets a t-value, from the correlation of their indexes.

### Forming the witnesses

1. References whose lists of widths are equal, gaps included and whatever their years, each count as having all of one another's trees.
2. A reference whose t reaches 99.99 in any year, in the window or not, is a *perfect match*, and is taken to come from the sample's own tree. It isn't used, and nor is any reference that shares a tree with it.
3. The other references are taken in order of how many different trees they have, fewest first. A tie goes to the nearest, and then by id.
   - One that shares no tree with any witness so far starts a new witness.
   - One that shares trees with just one witness joins it, and brings all its trees.
   - One that shares trees with two or more, such as a regional master chronology, isn't used.
4. The witnesses are numbered by their nearest references.

A reference that isn't used counts as found, but plays no part in any ranking, score, recount or table. The report names it after `Not used:`, with the reason.

### Choosing the year

A witness speaks through its best reference, and agrees on a year if that one's t reaches 3.5. A year's score is the mean t of its three best witnesses, or of as many as `--witnesses` asks for. A witness that's lacking or negative counts as 0.

The best year in the window, or of all if there's no window, is proposed if all of these hold:
- Three witnesses agree on it.
- It scores at least 2 (`--min-lead`) above every other year, in the window or not.
- No other year has more witnesses, in the window or not.
- It isn't in the future.
- No recount that moves the date gains 0.30 (`--min-gain`) or more.

### Trying recounts

A recount adds 1 or 2 unmeasured rings after some ring, or takes out the next 1 or 2, and leaves at least 5 usable rings on each side. Rings are numbered from 1 at the innermost, counting each `?`, and keep their indexes.

There are two kinds. A recount *moves the date* if the innermost ring keeps the year that the best year gives it, and *keeps the date* if the outermost ring does.

A recount is scored as a year is, from just the references that are scored in the best year, but it's never a rival or a date. The strongest of each kind has the highest score. A tie goes to fewer rings changed, then to adding, and then to the outer place.

The report shows the strongest of a kind if it withheld the date. It also shows it if it has as many witnesses as a date needs, and scores at least `--min-lead` above every scored year, in the window or not.

## Limits

A proposed date is statistical evidence, and the command hasn't been tried on real timber.
- The date is the year of the last ring, which may be well before the felling.
- In trials on made-up data, about one unrelated beam in 1,500 got a date from 3 references, and one in 250 from 60.
- Chance can also block a true date. In a large archive, more witnesses may happen to agree on some other year, until you raise `--min-t`.
- A ring that's 100 times narrower or wider than usual makes a false date likelier, since it bends its neighbors' trends. Run such a sample again with `?` for that ring.

Recounts don't show that the count is right.
- A recount only says roughly where to look, and its year can be wrong. Check the wood, correct the sample and run it again.
- A slip in the last few rings often goes unnoticed.
- Recounts can miss a slip of three or more rings, one in rings that no reference covers, or a false ring when the overlap is barely long enough.
- A wider circle can give a date that a nearer one rightly withheld, and the report doesn't say so.
- A well-counted beam is sometimes refused, as about one in eight was in a trial on made-up data. Once the wood is checked, a higher `--min-gain` dates it.

Some mistakes in the data and the options go unnoticed.
- An end mark such as `9.99` is read as a width, and makes the date a year late, so take it off.
- A name must stand for one tree throughout the archive. A placeholder such as `unknown` counts as a tree. `oak-01` and `oak-1` are two trees, so references that spell one tree both ways can count as two witnesses.
- A copy of a reference that's trimmed or in another unit is only recognized by its trees' names.
- A trimmed or remeasured copy of your beam may fall short of a t of 99.99, and need `--exclude`.
- If you repeat an option other than `--exclude`, only its last value is read.

A poor server or a full disk can slow the command down, or stop it.
- A silent archive costs about a minute for each circle, even with a good mirror. One that hangs on most downloads, but not all, can cost 30 s for every four references.
- A list or a reference that takes more than 10 s to arrive can't be fetched, even if it's arriving steadily.
- One bad entry spoils a server's whole list, however far away it is, and even if it's excluded.
- If the report can't be written, as on a full disk, the command exits with 101.

## The archive's protocol

An archive answers two kinds of call. `GET /references.json?latitude=52.19&longitude=-1.71&radius_km=50` lists at least the references within that circle. The command leaves out any that are farther, so a static file will do.

    {"references": [{"id": "tithe-barn", "latitude": 52.05, "longitude": -1.3}]}

`GET /references/tithe-barn.json` returns one. It names the trees that it was built from, and has a width or null for every year. Year 0 is 1 BC.

    {"id": "tithe-barn", "trees": ["barn-1", "barn-2"], "first_year": 1385, "last_year": 1388, "widths": [2.1, null, 1.84, 2.3]}

A server that's busy or silent gets three tries of 10 s each for every call.

A server may limit its callers by answering 429, which doesn't use up one of those tries. The command then waits until no other call is under way, and holds the others back while it repeats that one. Before each repeat it waits as long as `Retry-After` asks, or a second if there's none. It gives up on that server after three 429s running that the call got while it was alone.

A call is given up sooner if the server asks it for more than 36 s of waiting in all, for whatever reason. Time spent waiting for other calls doesn't count.

No date is proposed while a reference can't be fetched from either server, since it might have supported a rival. To go on without it, name it with `--exclude`.

## What's proved

The proofs show that the command follows its method, and not that the method finds the true year. They cover every input on which it doesn't panic, and rely on the things that the next section lists first.

**The date**
- A proposed year has the required number of supporting references. They all reach the threshold in that very year, and no two list the same tree or have exactly the same widths.
- A proposed year leads every other scored year by the required margin, so it never wins a tie. No other year has more witnesses, and it isn't after the current year.
- A year that meets all the other conditions is proposed, unless a recount withholds it.
- A year's score is the best mean t that the required number of different witnesses can give it, rounded down. A witness that's lacking or negative counts as 0.

**The witnesses**
- No two witnesses have a tree in common, or references with exactly the same widths.
- A reference is set aside as the sample's own tree just when it's a perfect match, or counts as sharing a tree with one.
- The other references are taken with the fewest trees first, and each starts a witness, joins one or goes unused just as the method says.
- A reference that isn't used adds no year to the ranking, and nothing to a year's score or witnesses.

**The window**
- A proposed year is never outside the window. It has the required lead over the scored years outside the window too, and none of those has more witnesses.
- Every scored year in the window is ranked, best first, and no year outside it is ranked with them. With no window, that's every scored year.
- From the same references, a year has the same t-values, score and witnesses whatever the window is.
- A YEAR that's accepted is from 1 to 9999, and is read as that year AD, or BC if it says so.

**Recounts**
- No date is given while any recount that moves it gains `--min-gain` or more.
- A date is withheld as miscounted only if the best year meets all the other conditions, and such a recount does gain that much.
- A proposed year is always the best year of the sample as it was written, so a recount never gives a date.
- The strongest recount of each kind leaves 5 usable rings on each side, and is scored as a year is. No other of its kind beats it, in score or in a tie.
- A recount is only picked for the report if it withheld the date, or has the required lead over every scored year, in the window or not.
- A recount is scored against just the references that are scored in the best year and share enough rings with it. Each ring is compared in the year that the recount gives it, and the rings on each side of the change are added up separately.

**The rings**
- Each line of the sample from the first ring on takes one year, with that line's width, or a gap for a `?`. So no comment can hide a ring there, and a value such as `#N/A` is never taken for a comment.
- A sample in UTF-8 is refused just when a line below the opening comments isn't a ring, its last ring is 0, or it has fewer usable rings than the minimum overlap. So closing zeros never move a date.
- A reference keeps every tree that the server named, and every width in its year. Once its JSON is read, it's refused just when it has another id, its widths don't fill its years, or it names no tree or a blank one.
- A ring gets an index just when it's usable. The index comes from its own width and the 11 years around it, and is cut back to the series' limit only if it's beyond it.
- A year is scored against a reference just when they share enough usable rings, and its t comes from those rings alone.

**The search**
- The search uses the place, largest radius, exclusions, thresholds and window in the options. It doesn't end without a date before its largest radius.
- It judges every reference that a list put within its circle and that isn't excluded, once and as it was downloaded, and no others. An excluded id counts as not found just when no list put it within its circle.
- A list or a download is only given up once it has failed at the archive and at any mirror. If the mirror supplied any circle's list, that's recorded for the report.
- If a list or a download is given up, the command exits with 3 and prints no report. A search that ends with a date exits with 0, and one that ends without exits with 1.

## What's only tested

All of the proofs rely on these things, which are only tested:
- The options, the servers' JSON and the year from the clock are read correctly.
- The formulas for a trend, a t-value and a distance are right. The figures in the demo's report are compared with a plain model of trends, t-values and scores.
- The report is worded correctly, including the year that it prints.
- The command never panics, and it finishes.

These rules are only tested too.

**The date and the window**
- The right reason is given when there's no date, other than a miscount.
- Every YEAR from 1 to 9999 is accepted, and a backward window is refused.

**The witnesses**
- Spellings of a tree's name count as the same tree just when NOTES.md says that they do.
- A copy of the sample is a perfect match.
- Among references with as many trees, the nearest goes first, and then the first by id.
- The witnesses are formed as a plain model forms them from start to finish, and are numbered by their nearest references.

**Recounts**
- A recount that didn't withhold the date is only shown if it has as many witnesses as a date needs. Every recount that should be shown is.
- Adding up the two sides of a recount separately gives the same t as writing the recounted sample out.

**The rings**
- The message for a bad sample names the right line.
- A series' limit is three times the median.

**The search**
- The circles start at the first radius, double, and stop at the first date.
- Each call goes to the right server and address, in the right order, and is credited to that server.
- The retries, time limits and size limit work as described. The tests include simulated faults, and servers that limit their callers.

**The options and the report**
- The options have the defaults that this page gives.
- The report lists the first five years, with the right tables. It names each reference that isn't used, and leaves it out of the tables.

**Size**
- A 300-ring sample against 1,000 references of 1,000 years each takes about 1.5 s of computing, and 70 MB. It can take nearly twice as long if all the references overlap the best year and the date is withheld. The tests run both, and one reference of 16 MiB, but don't check time or memory.
