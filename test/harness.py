# What the scripts in this folder share: an archive on the loopback address, and the command line.
import functools
import http.server
import inspect
import json
import os
import pathlib
import subprocess
import threading
import typing

demo = pathlib.Path(__file__).resolve().parent.parent / "demo"
demo_building = ("52.19", "-1.71")
port = int(os.environ["PORT"])
live_url, dead_url = os.environ["URL"], f"http://127.0.0.1:{port + 1}"


class Answer(typing.NamedTuple):
    body: bytes = b""
    status: int = 200
    retry_after: str | None = None
    lost_bytes: int = 0  # how much of the body is promised and never sent


class Archive(http.server.SimpleHTTPRequestHandler):
    def do_GET(self):
        answer = self.server.answer_for(self.path.partition("?")[0])
        if answer is None:
            return super().do_GET()
        self.send_response(answer.status)
        if answer.retry_after is not None:
            self.send_header("Retry-After", answer.retry_after)
        self.send_header("Content-Length", str(len(answer.body) + answer.lost_bytes))
        self.end_headers()
        try:
            self.wfile.write(answer.body)
        except ConnectionError:
            pass  # The program hangs up on an answer that's too long.

    def log_message(self, *_):
        pass


server = http.server.ThreadingHTTPServer(("127.0.0.1", port), functools.partial(Archive, directory=demo / "archive"))
threading.Thread(target=server.serve_forever, daemon=True).start()


# `answer_for` takes a call's path, and returns an Answer, or None for the demo's own file. Several
# threads may call it at once.
def serve(answer_for):
    server.answer_for = answer_for


def serve_demo():
    serve(lambda path: None)


# Serves a list of these entries, and each of these series under its id.
def serve_references(entries, series):
    bodies = {f"/references/{each['id']}.json": json.dumps(each).encode() for each in series}
    bodies["/references.json"] = json.dumps({"references": list(entries)}).encode()
    serve(lambda path: Answer(bodies[path]))


# Returns the demo's rings, and each reference's entry in the list and its series, by id.
def load_demo():
    beam = (demo / "beam.txt").read_text().splitlines()[1:]
    entries = {entry["id"]: entry for entry in json.loads((demo / "archive/references.json").read_text())["references"]}
    series = {name: json.loads((demo / f"archive/references/{name}.json").read_text()) for name in entries}
    return beam, entries, series


# Runs the built program on these lines, which go to its standard input, or else on the demo's file.
def ringdate(*options, rings=None, building=demo_building, archive=live_url, timeout=60):
    sample, text = (demo / "beam.txt", "") if rings is None else ("-", "\n".join(rings))
    latitude, longitude = building
    command = [os.environ["PROGRAM"], sample, "--latitude", latitude, "--longitude", longitude, "--archive", archive]
    return subprocess.run([*command, *options], input=text, capture_output=True, text=True, timeout=timeout)


# Takes a script's globals(), and runs each of its own functions that has no parameters. So there's
# no list, prefix or mark that a new check could be left without.
def run_checks(names):
    functions = [each for each in names.values() if inspect.isfunction(each) and each.__globals__ is names]
    checks = [each for each in functions if not inspect.signature(each).parameters]
    assert checks, "the script has no checks"
    for check in checks:
        check()
