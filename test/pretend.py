"""Pretend sensors and a pretend receiver, for the scripts that run the built program."""
import json
import threading
import time
from datetime import datetime, timezone
from http.server import BaseHTTPRequestHandler, ThreadingHTTPServer


class Handler(BaseHTTPRequestHandler):
    def do_GET(self):
        self.reply({"at": datetime.now(timezone.utc).isoformat(), **self.server.readings[self.path]})

    def do_POST(self):
        bulletin = json.loads(self.rfile.read(int(self.headers["content-length"])))
        self.server.received[bulletin["number"]] = bulletin["text"]
        self.reply({})

    def reply(self, value):
        body = json.dumps(value).encode()
        self.send_response(200)
        self.send_header("content-length", len(body))
        self.end_headers()
        self.wfile.write(body)

    def log_message(self, *_):
        pass


class Airfield(ThreadingHTTPServer):
    def __init__(self):
        super().__init__(("127.0.0.1", 0), Handler)
        self.readings = {
            "/wind": {"degrees": 270, "knots": 12},
            "/visibility": {"metres": 20000},
            "/backup": {"metres": 400},
            "/cloud": {"layers": []},
        }
        self.received = {}
        threading.Thread(target=self.serve_forever, daemon=True).start()

    def write_config(self, path, **changes):
        url = f"http://127.0.0.1:{self.server_port}"
        with open(path, "w") as file:
            json.dump({
                "station": "EGXX",
                "deliver_to": f"{url}/bulletins",
                "wind": {"sensors": [f"{url}/wind"]},
                "visibility": {"sensors": [f"{url}/visibility", f"{url}/backup"]},
                "cloud": {"sensors": [f"{url}/cloud"]},
                "limits": {"visibility_metres": [800]},
                # The next routine bulletin is half a day away, so it can't take a special's place.
                "routine_every": "24h",
                "routine_offset": f"{(int(time.time()) + 43200) % 86400}s",
                "amend_time": "1s",
                "poll_every": "1s",
                "stale_after": "8s",
                **changes,
            }, file)

    def wait_for(self, kind, ending, seconds=90):
        wait_until(
            lambda: any(t.startswith(kind) and t.endswith(ending) for t in list(self.received.values())),
            f"no {kind} ended with {ending}",
            seconds,
        )


def wait_until(is_done, complaint, seconds):
    deadline = time.monotonic() + seconds
    while not is_done():
        assert time.monotonic() < deadline, complaint
        time.sleep(0.1)
