#!/usr/bin/env python3
"""Runs the built program in real time, with a backlog to deliver and a console that nobody reads."""
import json
import os
import subprocess
import threading
import time
from datetime import datetime, timezone
from http.server import BaseHTTPRequestHandler, ThreadingHTTPServer

BACKLOG = int(os.environ.get("BACKLOG", 7 * 48))  # a week of routine bulletins
readings = {
    "/wind": {"degrees": 270, "knots": 12},
    "/visibility": {"metres": 20000},
    "/backup": {"metres": 400},
    "/cloud": {"layers": []},
}
received = {}


class Airfield(BaseHTTPRequestHandler):
    def do_GET(self):
        self.reply({"at": datetime.now(timezone.utc).isoformat(), **readings[self.path]})

    def do_POST(self):
        bulletin = json.loads(self.rfile.read(int(self.headers["content-length"])))
        received[bulletin["number"]] = bulletin["text"]
        self.reply({})

    def reply(self, value):
        body = json.dumps(value).encode()
        self.send_response(200)
        self.send_header("content-length", len(body))
        self.end_headers()
        self.wfile.write(body)

    def log_message(self, *_):
        pass


def wait_for(kind, ending):
    deadline = time.monotonic() + 90
    while not any(t.startswith(kind) and t.endswith(ending) for t in list(received.values())):
        assert time.monotonic() < deadline, f"no {kind} ended with {ending}"
        time.sleep(0.1)


server = ThreadingHTTPServer(("127.0.0.1", 0), Airfield)
threading.Thread(target=server.serve_forever, daemon=True).start()
url = f"http://127.0.0.1:{server.server_port}"

with open("office.json", "w") as file:
    json.dump({
        "station": "EGXX",
        "deliver_to": f"{url}/bulletins",
        "wind": {"sensors": [f"{url}/wind"]},
        "visibility": {"sensors": [f"{url}/visibility", f"{url}/backup"]},
        "cloud": {"sensors": [f"{url}/cloud"]},
        "limits": {"visibility_metres": [800]},
        # The next routine bulletin is half a day away, so it can't take the special's place.
        "routine_every": "24h",
        "routine_offset": f"{(int(time.time()) + 43200) % 86400}s",
        "amend_time": "1s",
        "poll_every": "1s",
        "stale_after": "8s",
    }, file)

os.mkdir("data")
with open("data/ledger.json", "w") as file:
    old = {"station": "EGXX", "kind": "routine", "observed_at": "2020-01-01T00:00:00Z", "weather": {}}
    outbox = [{**old, "number": number} for number in range(1, BACKLOG + 1)]
    json.dump({"outbox": outbox, "last_number": BACKLOG}, file)

with open("commands", "w") as file:
    file.write("status\n" * 20000)  # The answers overflow both the pipe and the console's queue.

keeper = subprocess.Popen(
    [os.environ["PROGRAM"], "office.json", "data"], stdin=open("commands"), stdout=subprocess.PIPE
)
try:
    wait_for("METAR", "27012KT 9999 NCD=")
    readings["/visibility"] = {"error": "lamp failure"}
    wait_for("SPECI", "27012KT 0400 NCD=")
    assert list(received) == list(range(1, BACKLOG + 3)), "bulletins are missing or out of order"
    keeper.terminate()
    assert keeper.wait(15) == 0, f"it exited with {keeper.returncode}"
finally:
    keeper.kill()
