#!/usr/bin/env python3
"""Runs the built program while strace holds up its calls on the disk, as a disk that hangs would."""
import os
import shutil
import subprocess
import sys
import tempfile
import time
from contextlib import contextmanager
from pathlib import Path

from pretend import Airfield, wait_until


class Keeper:
    """A run in a folder of its own, whose console is the file `log`."""

    def __init__(self, **config):
        self.home = Path(tempfile.mkdtemp(dir=".")).resolve()
        self.log = self.home / "log"
        self.airfield = Airfield()
        self.airfield.write_config(self.home / "office.json", **config)

    def __enter__(self):
        self.process = subprocess.Popen(
            [os.environ["PROGRAM"], "office.json", "data"],
            cwd=self.home, stdin=subprocess.PIPE, stdout=self.log.open("w"), text=True,
        )
        return self

    def __exit__(self, *_):
        self.process.kill()

    def type(self, command):
        print(command, file=self.process.stdin, flush=True)

    def wait_for(self, text, seconds=30):
        wait_until(lambda: text in self.log.read_text(), f"it didn't say {text}", seconds)

    def bring_fog(self):
        """The main sensor fails, and its backup shows fog."""
        self.airfield.readings["/visibility"] = {"error": "lamp failure"}

    @contextmanager
    def traced(self, *options):
        tracer = subprocess.Popen(
            ["strace", "-f", "-y", "-o", self.home / "trace", "-p", str(self.process.pid), *options],
            stderr=(self.home / "tracer").open("w"),
        )
        try:
            wait_until(lambda: "attached" in (self.home / "tracer").read_text(), "strace didn't attach", 30)
            yield
        finally:
            tracer.kill()
            tracer.wait()

    def hanging(self, call):
        return self.traced("-e", f"trace={call}", "-e", f"inject={call}:delay_enter=600s")


def check_a_save_that_hangs(call):
    with Keeper(amend_time="1h") as keeper:
        keeper.wait_for("draft 1")
        with keeper.hanging(call):
            sent = time.monotonic()
            keeper.type("send 1")
            keeper.wait_for("NOT SAVED", 10)
            assert time.monotonic() - sent >= 2, "the warning came early"
            keeper.bring_fog()
            keeper.wait_for("AUTO 27012KT 0400 NCD=")
            keeper.type("send 2\nstatus")
            keeper.wait_for("2 waiting for delivery")
            assert not keeper.airfield.received, "it delivered what wasn't saved"

        keeper.airfield.wait_for("SPECI", "27012KT 0400 NCD=")
        assert list(keeper.airfield.received) == [1, 2]


if not shutil.which("strace"):
    Path(os.environ["SKIP_FILE"]).write_text("strace isn't installed")
    sys.exit()

check_a_save_that_hangs("renameat")
