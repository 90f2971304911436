#!/usr/bin/env python3
"""Runs the built program in real time, with a backlog to deliver and a console that nobody reads."""
import json
import os
import subprocess

from pretend import Airfield

BACKLOG = int(os.environ.get("BACKLOG", 7 * 48))  # a week of routine bulletins

airfield = Airfield()
airfield.write_config("office.json")

os.mkdir("data")
with open("data/ledger.json", "w") as file:
    old = {"station": "EGXX", "kind": "routine", "observed_at": "2020-01-01T00:00:00Z", "weather": {}}
    outbox = [{**old, "number": number} for number in range(1, BACKLOG + 1)]
    json.dump({"outbox": outbox, "last_number": BACKLOG}, file)

with open("commands", "w") as file:
    file.write("status\n" * 20000)  # The answers overflow both the pipe and the console's queue.

keeper = subprocess.Popen(
    [os.environ["PROGRAM"], "office.json", "data"], stdin=open("commands"), stdout=subprocess.PIPE
)
try:
    airfield.wait_for("METAR", "27012KT 9999 NCD=")
    airfield.readings["/visibility"] = {"error": "lamp failure"}
    airfield.wait_for("SPECI", "27012KT 0400 NCD=")
    assert list(airfield.received) == list(range(1, BACKLOG + 3)), "bulletins are missing or out of order"
    keeper.terminate()
    assert keeper.wait(15) == 0, f"it exited with {keeper.returncode}"
finally:
    keeper.kill()
