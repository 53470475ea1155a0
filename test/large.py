#!/usr/bin/env python3
# Runs the built program on a large archive: 1,000 references of 1,000 years each, and a sample of
# 300 rings. Only the three farthest references are from the sample's climate, so it has to fetch
# and score them all, and weigh those three against the chance matches of the others.
import math
import random

from harness import ringdate, serve_references

count = 1000
rng = random.Random(1)
our_weather, other_weather = ({year: rng.gauss(0, 0.2) for year in range(-2000, 2000)} for _ in range(2))


def widths(weather, first_year, years):
    logs = (weather[first_year + age] + rng.gauss(0, 0.2) - age / 1000 for age in range(years))
    return [None if rng.random() < 0.01 else round(2 * math.exp(log), 2) for log in logs]


entries = [{"id": f"site-{at}", "latitude": 3.5 * at / count, "longitude": 0} for at in range(count)]
series = []
for at, entry in enumerate(entries):
    weather, first_year = (our_weather, -600) if at >= count - 3 else (other_weather, rng.randrange(-2000, 1000))
    series.append({
        "id": entry["id"],
        "trees": [f"{at // 2 if at < 500 else at}-{tree}" for tree in range(40)],
        "first_year": first_year,
        "last_year": first_year + 999,
        "widths": widths(weather, first_year, 1000),
    })

serve_references(entries, series)
sample = [f"{width or '?'}" for width in widths(our_weather, -342, 300)]
building = ("0", "0")


def check(options, exit_code, headline):
    run = ringdate(*options, rings=sample, building=building, timeout=120)
    assert (run.returncode, run.stderr) == (exit_code, ""), run
    assert run.stdout.startswith(headline), run.stdout
    assert "Searched: 400 km, and found 1,000 references making 750 witnesses\n" in run.stdout, run.stdout
    assert "Best year: 44 BC, score 10.40, 3 witnesses\n" in run.stdout, run.stdout


# Among so many, dozens reach the usual threshold by chance in some year, which outnumbers the three.
check([], 1, "No date: more witnesses agree on AD 962 than on the best year.\n")
check(["--min-t", "6"], 0, "Proposed date: the outermost ring grew in 44 BC.\n")
check(["--latest", "1BC"], 1, "No date: more witnesses agree on 947 BC than on the best year.\n")
check(["--earliest", "44BC", "--latest", "44BC"], 1, "No date: more witnesses agree on AD 962 than on the best year.\n")

# Recounts have most to do when every reference overlaps the best year, and no circle gives a date.
for each in series:
    each.update(first_year=-600, last_year=399, widths=widths(our_weather, -600, 1000))

serve_references(entries, series)
del sample[269]
run = ringdate(rings=sample, building=building, timeout=120)
assert (run.returncode, run.stderr) == (1, ""), run
headline, _, recount, best = [section.splitlines()[0] for section in run.stdout.split("\n\n")[:4]]
assert headline == "No date: the sample may be miscounted.", headline
# The sample's own noise makes a place 13 rings from the slip fit a little better than the true one.
assert recount == "Recount: 44 BC, score 13.59, 750 witnesses, with 1 ring added after ring 282", recount
assert best.startswith("Best year: 45 BC, "), best
