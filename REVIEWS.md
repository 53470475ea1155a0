# Reviews

## 2027-01-07: independent review

I read the spec, the code and its claims, and ran the built program against made-up archives. I tried odd cells and line endings in the sample, pipes and links, extreme options, odd URLs, ids and trees' names, servers that were busy, silent, dripping or cut off, a stale mirror, 5,000 references (6 s), 17,000 unrelated beams, and `stet test --for 5m`. Nothing panicked.

### Bugs, all fixed
1. **A date a year early.** With `#N/A` as ring 81 of 88, a beam from 1487 was dated to 1486. A missing measurement has to keep its year. Such a line is now refused, so a comment needs a space after its `#`.
2. **One tree vouched twice.** Two references that named it `KIZILÇAM-1` and `kızılçam-1`, or differed by an invisible mark or a space, were two witnesses and gave a date. They're now one.
3. **The mirror changed the answer unnoticed.** The archive failed only the 50 km list, and the mirror's still had a reference that the archive had struck off. "No date" became a date, with no word of the mirror. The report now names it.
4. **A long search stopped retrying.** With 1,000 references, and a third of the first tries answered 503, it exited with 3 after 23 s, having tried a call just once. It now finishes.

### Put to the owner, and now settled
The spec was silent on these, and they're described as the review found them. The owner had 1, 6 and 7 mended, along with the comments in 4 and the equal widths in 5, and accepted the rest. README.md says what holds today.
1. **One very narrow ring can date an unrelated beam.** I gave the region one bad year, and each unrelated beam one ring as narrow. At a twentieth of the usual width, all 100 beams got a date. At a seventh 36 did, and at a third none. Capping each ring's index, or correlating ranks, should curb that, but changes every t-value.
2. **Chance dates grow with the archive.** Unrelated beams got a date 3 times in 5,000 with 3 references, 7 with 5, 14 with 20, and 8 times in 2,000 with 60. The thresholds could rise with the number of witnesses. Chance also works the other way: in test/large.py it outnumbers a true date.
3. **The search stops at its first date.** Three near references that were all a year out gave 1488, and six right ones at 60 km were never seen. With `--first-radius 400` there was no date. It could always look one circle further.
4. **The sample is taken at its word.** A last line of `9.99`, which some formats use as an end mark, made the date a year late. A ring that was commented out as `# 1.25` made it a year early. Two beams in one file, with `# beam 2` between them, were dated as one, 31 years late. Allowing comments only above the first ring would stop the last two.
5. **Only names show that trees are shared.** The same widths, sent three times with other trees' names, were three witnesses. So are `oak-1`, `oak-01` and `oak‑1` with another kind of hyphen. References with identical widths could count as one.
6. **A master chronology swallows its sites.** Five sites and their master made one witness, and no date. NOTES.md already asks about this.
7. **A mistyped `--exclude` does nothing.** `--exclude S1` or `--exclude s0,s1` left `s1` in, though the report repeats the option after "Excluded:". It could mark an id that no list had.
8. **A silent archive costs a minute for each circle,** even with a good mirror: 242 s for four. Asking the mirror first from then on would take about 30 s, but would trust its lists more.
