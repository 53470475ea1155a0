#!/usr/bin/env python3
# Runs the built program, in real time, on the demo's archive when that limits its callers.
import functools
import http.server
import os
import pathlib
import subprocess
import threading
import time

demo = pathlib.Path(__file__).resolve().parent.parent / "demo"
lock = threading.Lock()


class Archive(http.server.SimpleHTTPRequestHandler):
    def do_GET(self):
        with lock:
            is_refused = server.refuses(self.path, time.monotonic() - server.last_served)
            if not is_refused:
                server.last_served = time.monotonic()
        if not is_refused:
            return super().do_GET()
        self.send_response(429)
        if server.retry_after is not None:
            self.send_header("Retry-After", server.retry_after)
        self.send_header("Content-Length", str(server.lost_bytes))
        self.end_headers()

    def log_message(self, *_):
        pass


handler = functools.partial(Archive, directory=demo / "archive")
server = http.server.ThreadingHTTPServer(("127.0.0.1", int(os.environ["PORT"])), handler)
threading.Thread(target=server.serve_forever, daemon=True).start()


# `refuses` takes a call's path, and the seconds since the last call that was served.
def ringdate(refuses, retry_after=None, lost_bytes=0):
    server.lost_bytes = lost_bytes
    server.refuses, server.retry_after, server.last_served = refuses, retry_after, float("-inf")
    options = ["--latitude", "52.19", "--longitude", "-1.71", "--archive", os.environ["URL"]]
    run = subprocess.run([os.environ["PROGRAM"], demo / "beam.txt", *options], capture_output=True, text=True, timeout=60)
    return run.returncode, run.stdout, run.stderr


usual = ringdate(lambda path, seconds: False)
assert usual[0] == 0 and usual[1].startswith("Proposed date: the outermost ring grew in AD 1487.\n"), usual

for retry_after in ["1", None]:
    limited = ringdate(lambda path, seconds: seconds < 1, retry_after)
    assert limited == usual, (retry_after, limited)

refused = ringdate(lambda path, seconds: path.startswith("/references/"), "1")
assert refused[:2] == (3, "") and "429" in refused[2], refused

# Retry-After counts even if the refusal's body breaks off.
start = time.monotonic()
refused = ringdate(lambda path, seconds: True, "2", lost_bytes=50)
assert refused[:2] == (3, "") and time.monotonic() - start >= 4, refused
