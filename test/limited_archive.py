#!/usr/bin/env python3
# Runs the built program, in real time, on the demo's archive when that limits its callers.
import threading
import time

import harness
from harness import Answer


# `refuses` takes a call's path, and the seconds since the last call that was served.
def ringdate(refuses, retry_after=None, lost_bytes=0):
    lock, last_served = threading.Lock(), float("-inf")

    def answer_for(path):
        nonlocal last_served
        with lock:
            if refuses(path, time.monotonic() - last_served):
                return Answer(status=429, retry_after=retry_after, lost_bytes=lost_bytes)
            last_served = time.monotonic()
        return None

    harness.serve(answer_for)
    run = harness.ringdate()
    return run.returncode, run.stdout, run.stderr


# The archive answers its first calls with these statuses, and then works. Also counts the calls.
def ringdate_after(statuses):
    paths = []

    def answer_for(path):
        paths.append(path)
        return Answer(status=statuses[len(paths) - 1]) if len(paths) <= len(statuses) else None

    harness.serve(answer_for)
    run = harness.ringdate()
    return (run.returncode, run.stdout, run.stderr), len(paths)


usual = ringdate(lambda path, seconds: False)
assert usual[0] == 0 and usual[1].startswith("Proposed date: the outermost ring grew in AD 1487.\n"), usual

for retry_after in ["1", None]:
    limited = ringdate(lambda path, seconds: seconds < 1, retry_after)
    assert limited == usual, (retry_after, limited)

refused = ringdate(lambda path, seconds: path.startswith("/references/"), "1")
assert refused[:2] == (3, "") and "429" in refused[2], refused

# Retry-After counts even if the refusal's body breaks off.
start = time.monotonic()
refused = ringdate(lambda path, seconds: True, "2", lost_bytes=50)
assert refused[:2] == (3, "") and time.monotonic() - start >= 4, refused

# A failure starts the count of refusals afresh, but a refusal doesn't do that for failures.
troubles = [429, 429, 503, 429, 429, 503]
recovered, _ = ringdate_after(troubles)
assert recovered == usual, recovered

failed, calls = ringdate_after([*troubles, 503])
assert failed[:2] == (3, "") and "can't get the list of references" in failed[2] and calls == 7, (failed, calls)
