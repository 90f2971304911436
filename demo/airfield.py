"""A pretend airfield and receiver for demo/office.json. It stops after two minutes.

Fog comes at 20 s and lifts at 50 s. The main visibility sensor fails at 35 s, and the only wind
sensor at 80 s.
"""
import json
import random
import threading
import time
from datetime import datetime, timezone
from http.server import BaseHTTPRequestHandler, ThreadingHTTPServer

started = time.monotonic()


def reading(path, age):
    is_foggy = 20 <= age < 50
    if path == "/wind" and age < 80:
        return {"degrees": random.uniform(255, 285), "knots": random.uniform(4, 9)}
    if path == "/visibility/backup" or path == "/visibility/main" and age < 35:
        return {"metres": 420 if is_foggy else 15000}
    if path == "/cloud":
        return {"layers": [{"oktas": 8, "feet": 150} if is_foggy else {"oktas": 3, "feet": 2500}]}
    return None


class Airfield(BaseHTTPRequestHandler):
    def do_GET(self):
        values = reading(self.path, time.monotonic() - started)
        if values is None:
            self.reply(503, {})
        else:
            self.reply(200, {"at": datetime.now(timezone.utc).isoformat(), **values})

    def do_POST(self):
        self.rfile.read(int(self.headers["content-length"]))
        self.reply(random.choice([201, 201, 503]), {})

    def reply(self, status, value):
        body = json.dumps(value).encode()
        self.send_response(status)
        self.send_header("content-length", len(body))
        self.end_headers()
        self.wfile.write(body)

    def log_message(self, *_):
        pass


server = ThreadingHTTPServer(("127.0.0.1", 8741), Airfield)
threading.Thread(target=server.serve_forever, daemon=True).start()
time.sleep(120)
