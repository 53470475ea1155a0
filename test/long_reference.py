#!/usr/bin/env python3
# Runs the built program on the longest reference that a server may send, whose answer is 16 MiB,
# and on one that's a byte longer.
import http.server
import json
import os
import random
import subprocess
import threading

limit = 16 << 20
rng = random.Random(1)
widths = [round(rng.uniform(0.5, 3), 13) for _ in range(1_000_000)]
series = {"id": "long", "trees": ["a"], "first_year": -998_000, "last_year": 1999, "widths": widths}
reference = json.dumps(series, separators=(",", ":")).encode()
assert 0.9 * limit < len(reference) <= limit, len(reference)
bodies = {"/references.json": b'{"references": [{"id": "long", "latitude": 0, "longitude": 0}]}'}


class Archive(http.server.BaseHTTPRequestHandler):
    def do_GET(self):
        body = bodies[self.path.partition("?")[0]]
        self.send_response(200)
        self.send_header("Content-Length", str(len(body)))
        self.end_headers()
        try:
            self.wfile.write(body)
        except ConnectionError:
            pass  # The program hangs up on an answer that's too long.

    def log_message(self, *_):
        pass


server = http.server.ThreadingHTTPServer(("127.0.0.1", int(os.environ["PORT"])), Archive)
threading.Thread(target=server.serve_forever, daemon=True).start()


# The sample grew beside the reference's last 60 rings, so it only fits if the whole answer was read.
sample = "".join(f"{width * rng.uniform(0.9, 1.1)}\n" for width in widths[-60:])


def ringdate(answer_size):
    bodies["/references/long.json"] = reference.ljust(answer_size)
    options = ["--latitude", "0", "--longitude", "0", "--max-radius", "50", "--archive", os.environ["URL"]]
    return subprocess.run([os.environ["PROGRAM"], "-", *options], input=sample, capture_output=True, text=True, timeout=120)


longest = ringdate(limit)
assert (longest.returncode, longest.stderr) == (1, ""), longest
assert "\nBest year: AD 1999, " in longest.stdout, longest.stdout

too_long = ringdate(limit + 1)
assert (too_long.returncode, too_long.stdout) == (3, ""), too_long
assert too_long.stderr.startswith("ringdate: can't get the reference long, "), too_long.stderr
assert "the response was too large" in too_long.stderr, too_long.stderr
