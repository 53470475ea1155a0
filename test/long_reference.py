#!/usr/bin/env python3
# Runs the built program on the longest reference that a server may send, whose answer is 16 MiB,
# and on one that's a byte longer.
import json
import random

import harness

limit = 16 << 20
rng = random.Random(1)
widths = [round(rng.uniform(0.5, 3), 13) for _ in range(1_000_000)]
series = {"id": "long", "trees": ["a"], "first_year": -998_000, "last_year": 1999, "widths": widths}
reference = json.dumps(series, separators=(",", ":")).encode()
assert 0.9 * limit < len(reference) <= limit, len(reference)
catalog = b'{"references": [{"id": "long", "latitude": 0, "longitude": 0}]}'

# The sample grew beside the reference's last 60 rings, so it only fits if the whole answer was read.
sample = [f"{width * rng.uniform(0.9, 1.1)}" for width in widths[-60:]]


def ringdate(answer_size):
    bodies = {"/references.json": catalog, "/references/long.json": reference.ljust(answer_size)}
    harness.serve(lambda path: harness.Answer(bodies[path]))
    return harness.ringdate("--max-radius", "50", rings=sample, building=("0", "0"), timeout=120)


longest = ringdate(limit)
assert (longest.returncode, longest.stderr) == (1, ""), longest
assert "\nBest year: AD 1999, " in longest.stdout, longest.stdout

too_long = ringdate(limit + 1)
assert (too_long.returncode, too_long.stdout) == (3, ""), too_long
assert too_long.stderr.startswith("ringdate: can't get the reference long, "), too_long.stderr
assert "the response was too large" in too_long.stderr, too_long.stderr
