# Reviews

## 2027-01-07: independent review

I read the spec, the code and its claims, and ran the built program against made-up archives. I tried odd cells and line endings in the sample, pipes and links, extreme options, odd URLs, ids and trees' names, servers that were busy, silent, dripping or cut off, a stale mirror, 5,000 references (6 s), 17,000 unrelated beams, and `stet test --for 5m`. Nothing panicked.

### Bugs, all fixed
1. **A date a year early.** With `#N/A` as ring 81 of 88, a beam from 1487 was dated to 1486. A missing measurement has to keep its year. Such a line is now refused, so a comment needs a space after its `#`.
2. **One tree vouched twice.** Two references that named it `KIZILÇAM-1` and `kızılçam-1`, or differed by an invisible mark or a space, were two witnesses and gave a date. They're now one.
3. **The mirror changed the answer unnoticed.** The archive failed only the 50 km list, and the mirror's still had a reference that the archive had struck off. "No date" became a date, with no word of the mirror. The report now names it.
4. **A long search stopped retrying.** With 1,000 references, and a third of the first tries answered 503, it exited with 3 after 23 s, having tried a call just once. It now finishes.

### Put to the owner, and now settled
The spec was silent on these, and they're described as the review found them. The owner had 1, 6 and 7 mended, along with the comments in 4 and the equal widths in 5, and accepted the rest. README.md says what holds today.
1. **One very narrow ring can date an unrelated beam.** I gave the region one bad year, and each unrelated beam one ring as narrow. At a twentieth of the usual width, all 100 beams got a date. At a seventh 36 did, and at a third none. Capping each ring's index, or correlating ranks, should curb that, but changes every t-value.
2. **Chance dates grow with the archive.** Unrelated beams got a date 3 times in 5,000 with 3 references, 7 with 5, 14 with 20, and 8 times in 2,000 with 60. The thresholds could rise with the number of witnesses. Chance also works the other way: in test/large.py it outnumbers a true date.
3. **The search stops at its first date.** Three near references that were all a year out gave 1488, and six right ones at 60 km were never seen. With `--first-radius 400` there was no date. It could always look one circle further.
4. **The sample is taken at its word.** A last line of `9.99`, which some formats use as an end mark, made the date a year late. A ring that was commented out as `# 1.25` made it a year early. Two beams in one file, with `# beam 2` between them, were dated as one, 31 years late. Allowing comments only above the first ring would stop the last two.
5. **Only names show that trees are shared.** The same widths, sent three times with other trees' names, were three witnesses. So are `oak-1`, `oak-01` and `oak‑1` with another kind of hyphen. References with identical widths could count as one.
6. **A master chronology swallows its sites.** Five sites and their master made one witness, and no date. NOTES.md already asks about this.
7. **A mistyped `--exclude` does nothing.** `--exclude S1` or `--exclude s0,s1` left `s1` in, though the report repeats the option after "Excluded:". It could mark an id that no list had.
8. **A silent archive costs a minute for each circle,** even with a good mirror: 242 s for four. Asking the mirror first from then on would take about 30 s, but would trust its lists more.

## 2027-01-07: second review, after recounts and the window

**I found no bug.** I compared the built program's whole report with a separate model, written from README.md and the tickets, on 600 made-up archives with windows, BC and future years, gaps, slips, copies and shared trees. All 600 agreed. I also tried odd YEARs and extreme options; odd cells, encodings and links for the sample; 1 to 5 rings deleted, or 1 to 3 added, all along the demo's beam; odd ids, URLs and trees' names; damaged, silent and redirecting servers, with and without a mirror; and 5,000 references over 16 circles (7 s). Nothing panicked. Output to a full disk ends it with a message and exit code 101.

### For the owner to decide
The owner has since had 3 and 4 mended, 5 reworded and the limits in 1 and 2 put in README.md, and has settled 10 as it stands. README.md says what holds today.

These follow the tickets, or the tickets are silent, but each could hurt a user. The worst come first. They start from the demo, whose beam is from AD 1487, and ring n is on line n + 1. I've left out the limits that the owner has already accepted.

1. **A slip of three or more rings can get a wrong date, with no warning.** Delete rings 65 to 68, and it proposes AD 1483, though the last 20 rings are four years out. Deleting any four in a row from there to rings 84 to 87 also gives a wrong date. Deleting rings 78 to 80 gives AD 1484. A rotten stretch whose length was guessed could do this. Should recounts try more than 2 rings?
2. **A slip beyond the references' last year isn't seen.** End every reference in 1467, and delete ring 70. It proposes AD 1486, and only the table's `rings` column hints that the outer 20 rings were compared with nothing. Should the report say how many outer rings no reference covers?
3. **The beam's own series in the archive vouches for it.** Delete ring 76, which is normally caught. Add those same 87 widths to the archive, at the building, as a reference that ends in 1486, as an earlier dating of the beam would be. It proposes AD 1486 at 50 km, with that copy as one of three witnesses, a t of 99.99 and a score of 37.44. Should a reference with the sample's own widths be set aside?
4. **A window that just misses the true year suggests a miscount that isn't there.** With the unchanged beam and `--earliest 1450 --latest 1486`, there's no date, but the report shows `Recount: AD 1486, score 7.04, 4 witnesses, with 1 ring taken out after ring 79`, and another for AD 1487 that scores 6.90. It never says that the beam as written scores 7.33 in AD 1487, so it casts doubt on the count when the window is at fault. Should a recount be shown when a year outside the window beats it?
5. **A window can change a year's score, which rule 12 in NOTES.md says it never does.** AD 1528 scores 1.98 without a window, and 2.19 with `--earliest 1500`, because the search goes on from 100 km to 400 km. The ticket asks for both the rule and the widening, and README.md gives the exception. Should the rule say "from the same references"?
6. **A wider circle can drop a right warning of a miscount.** I deleted one of rings 76 to 92 from each of 1,000 made-up beams of 100 rings, with 3 references in each circle. 33 were dated a year early. For 8 of those the date had been withheld at 50 km, and the final report doesn't say so. Should it?
7. **A trimmed or rescaled copy is another witness, if its trees have other names.** An archive of just `tithe-barn`, a copy with one more `null` in front, and a copy in hundredths gives a date from three witnesses, each with a t of 7.04. Copies that lack the first or the last year also give a date. Should references that match over their shared years count as one?
8. **One bad entry in the list stops every search, however far away it is.** An entry at latitude 40 and longitude 250 makes it exit with 3. So does one with a null place, even if `--exclude` names it. Should an excluded entry be skipped?
9. **A stale mirror can give a wrong date.** With the archive down, and the mirror's references all a year late, it proposes AD 1488. The report does name the mirror, and NOTES.md says that it's trusted.
10. **A window can't settle a close call,** as NOTES.md already asks. With `--min-lead 4 --earliest 1450 --latest 1490`, AD 1487 is blocked by AD 1494.
11. **A repeated option keeps only its last value.** `--latest 1400 --latest 1500` proposes AD 1487, and `--earliest x --earliest 1450` isn't refused. The report shows the window that was used.

## 2027-01-07: third review, where the second didn't look

**I found one bug.** I ran the built program against HTTPS with good and bad certificates; gzipped, chunked and cut-off answers; dropped keep-alive connections; odd statuses and JSON; rate limits and slow links; URLs with paths and queries; options in other orders and forms; signals, and a sample that stalls in its pipe; the poles and the date line; samples that were reversed, doubled, padded or had two slips; and more spellings of trees' names. 20,000 references took 16 s, and a 4,000-ring sample against 20 references of 12,400 years took 3 s. Nothing panicked.

The inputs below start from the demo, whose beam is from AD 1487, and ring n is on line n + 1.

### Bug, since fixed
1. **The same trees vouch twice if a name has a control character in it,** such as the NUL that pads a fixed-width field.
   - **Input:** in abbey-roofs.json, set `"trees": ["abbey-2\u0000", "abbey-3\u0000", "abbey-4\u0000"]`, and add `--max-radius 50`.
   - **Right answer:** `No date: too few independent witnesses agree on the best year.`, with 2 witnesses and exit code 1, as it is with the plain names, or with `\u200b` in place of `\u0000`. `abbey-nave` has two of those trees. NOTES.md says that names are compared without regard to invisible characters, and its rule 2 that the same trees never vouch twice. Refusing the reference as damaged would also keep that rule.
   - **What it did:** it proposed AD 1487 from `3 references making 3 witnesses`, and exited with 0, with no warning.
   - **Also seen:** `\u001a` (the end mark of a DOS file), `\u001f`, `\u007f`, `\u0081`, `\u2800` and `\ufff9` each make another tree too. So does `İ` for `i` when a dot below (`\u0323`) follows, though NOTES.md calls them one letter. And `"trees": ["\u0000"]` is accepted as a witness, where `["\u200b"]` is refused as naming no tree.

### For the owner to decide
The owner has since had 2 and 4 mended, and the limits in 1 and 3 put in README.md.

These follow README.md and NOTES.md, or those are silent, but each could hurt a user. The worst come first.

1. **A false ring isn't caught in a sample with just the minimum overlap.** Keep rings 19 to 69, which end in AD 1468, and add a false ring of `1.0` after ring 64. It proposes AD 1469, since taking a ring out would leave 49 usable, so that recount scores 0. With `--min-overlap 49` it withholds the date, and points to that very ring. Of 200 made-up beams of 50 rings, with a false one near the bark, 10 were dated a year late, and 1 with `--min-overlap 48`. Should a recount's overlap be allowed to fall short by the rings that it takes out?
2. **Zeros that pad the end of a sample make the date late.** Some formats fill their last row with zeros. With two lines of `0` at the end it proposes AD 1489, and with twelve AD 1499. NOTES.md says that a 0 keeps its year, but an absent ring can hardly be known to be the outermost. Should a last ring of 0 be refused, or pointed out?
3. **A placeholder counts as a tree.** With `--max-radius 50`, set the trees of `abbey-roofs` to `["unknown"]`. It becomes a third witness, and there's a date. The same goes for one name `"abbey-2, abbey-3, abbey-4"`, and for `abbey-2b`, `abbey-3b` and `abbey-4b`, as second cores from those trees might be named. The other way round, if each site numbers its trees from `1`, the demo's six references make one witness, and the report doesn't say why. Should README.md say that a name has to stand for one tree, throughout the archive?
4. **A healthy archive that limits its callers can't be searched.** One that allows a call a second, and otherwise answers 429 with `Retry-After: 1`, makes the demo exit with 3 after 2 s, since the four downloads use up their tries against one another. So does one that allows ten a second and sends no `Retry-After`, with 40 more references, after 0.3 s. The message suggests `--exclude`, which would drop a sound reference. Should it slow down, or have an option for that?
5. **An archive that hangs on most downloads costs 30 s for every four, even with a good mirror.** With 40 more references, of which three in every four hang, it took 303 s, as the mirror only goes first once a whole batch has failed. That's more than the minute for each circle that was accepted. Should one download that times out be enough?
6. **A slow link can't fetch a large list.** A static list of 1 MB, arriving steadily at 80 kB/s, is cut off at 10 s three times, and it exits with 3. Should the limit be on silence, or be an option?
