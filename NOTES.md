# Notes

## Open questions about the spec
- **Which archive?** SPEC.md names none, so the command speaks a small JSON protocol of its own, which a folder of static files can serve. A real archive would need an adapter.
- **Does sharing trees chain?** If A and B share no tree, but C was built from the trees of both, all three count as one witness. That is the cautious reading, but a regional master chronology then swallows its sites, unless the user excludes it.
- **How many witnesses are enough, and what is a clear win?** By default three witnesses have to reach t = 3.5 over 50 rings or more, and the year has to score 2 above every other. The user can change each number.
- **May a date stand if a reference couldn't be fetched?** No, since that reference might have supported a rival. The user can exclude it by name.

## Rules that must always hold
1. I am never given a date unless enough independent witnesses agree on that very year.
2. The same trees never vouch for my beam twice, however many references they are in.
3. I am never given a date while another year fits about as well, or has more witnesses.
4. A missing measurement keeps its year, in my sample and in a reference, so later rings never shift.
5. Every long enough overlap is scored and no shorter one is, on year-to-year changes and not on slow growth trends.
6. A failing server never changes my answer unnoticed: the mirror steps in, or I am told that the search failed.
