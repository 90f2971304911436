#!/usr/bin/env python3
"""Runs the built program while strace holds up its calls on the disk, as a disk that hangs would."""
import os
import re
import shutil
import subprocess
import sys
import tempfile
import time
from concurrent.futures import ThreadPoolExecutor
from contextlib import contextmanager
from pathlib import Path

from pretend import Airfield, wait_until


class Keeper:
    """A run in a folder of its own, whose console is the file `log`."""

    def __init__(self, **config):
        self.home = Path(tempfile.mkdtemp(dir=".")).resolve()
        self.log = self.home / "log"
        self.airfield = Airfield()
        self.airfield.write_config(self.home / "office.json", **config)

    def __enter__(self):
        self.process = subprocess.Popen(
            [os.environ["PROGRAM"], "office.json", "data"],
            cwd=self.home, stdin=subprocess.PIPE, stdout=self.log.open("w"), text=True,
        )
        return self

    def __exit__(self, *_):
        self.process.kill()
        self.process.wait()

    def type(self, command):
        print(command, file=self.process.stdin, flush=True)

    def wait_for(self, text, seconds=30):
        wait_until(lambda: text in self.log.read_text(), f"it didn't say {text}", seconds)

    def bring_fog(self):
        """The main sensor fails, and its backup shows fog."""
        self.airfield.readings["/visibility"] = {"error": "lamp failure"}

    def stop(self):
        self.process.terminate()
        status = Path(f"/proc/{self.process.pid}/status")
        wait_until(lambda: "zombie" in status.read_text(), "it didn't stop", 15)

    def check_exit_code(self, expected):
        """strace keeps a thread that it's holding up, so the code comes only after strace has gone."""
        assert self.process.wait(15) == expected, f"it exited with {self.process.returncode}"

    @contextmanager
    def traced(self, *options):
        tracer = subprocess.Popen(
            ["strace", "-f", "-y", "-o", self.home / "trace", "-p", str(self.process.pid), *options],
            stderr=(self.home / "tracer").open("w"),
        )
        try:
            wait_until(lambda: "attached" in (self.home / "tracer").read_text(), "strace didn't attach", 30)
            yield
        finally:
            tracer.kill()
            tracer.wait()

    def hanging(self, call, names):
        paths = [f"--trace-path={self.home / name}" for name in names]
        return self.traced(*paths, "-e", f"trace={call}", "-e", f"inject={call}:delay_enter=600s")


def steps_of_a_save():
    """Returns each kind of system call that a save makes, and the files that it makes them on."""
    with Keeper(amend_time="1h") as keeper:
        keeper.wait_for("draft 1")
        with keeper.traced():
            keeper.type("send 1")
            keeper.wait_for("delivered bulletin 1")

    home = re.escape(str(keeper.home))
    steps = re.findall(rf"(\w+)\(\d+<{home}/(data[^>]*)>", (keeper.home / "trace").read_text())
    return {call for call, _ in steps}, {name for _, name in steps}


def check_a_save_that_hangs(call, names):
    with Keeper(amend_time="1h") as keeper:
        keeper.wait_for("draft 1")
        with keeper.hanging(call, names):
            sent = time.monotonic()
            keeper.type("send 1")
            keeper.wait_for("NOT SAVED", 10)
            assert time.monotonic() - sent >= 2, "the warning came early"
            keeper.bring_fog()
            keeper.wait_for("AUTO 27012KT 0400 NCD=")
            keeper.type("send 2\nstatus")
            keeper.wait_for("2 waiting for delivery")
            assert not keeper.airfield.received, "it delivered what wasn't saved"

        keeper.airfield.wait_for("SPECI", "27012KT 0400 NCD=")
        assert list(keeper.airfield.received) == [1, 2]


def check_a_stop_while_a_save_hangs(call, names):
    with Keeper(amend_time="1h") as keeper:
        keeper.wait_for("draft 1")
        with keeper.hanging(call, names):
            keeper.type("send 1")
            keeper.wait_for("NOT SAVED", 10)
            keeper.stop()

        keeper.check_exit_code(0)


def check_a_console_that_hangs(call, names):
    with Keeper() as keeper:
        keeper.wait_for("delivered bulletin 1")
        with keeper.hanging(call, names):
            keeper.bring_fog()
            keeper.airfield.wait_for("SPECI", "27012KT 0400 NCD=", 30)
            assert "draft 2" not in keeper.log.read_text(), "the console didn't hang"
            keeper.stop()

        keeper.check_exit_code(101)  # the runtime's code for output that's lost


if not shutil.which("strace"):
    Path(os.environ["SKIP_FILE"]).write_text("strace isn't installed")
    sys.exit()

calls, names = steps_of_a_save()
assert any(call.startswith("rename") for call in calls), f"a save made only {calls}"
cases = [(check_a_console_that_hangs, "write", ["log"])] + [
    (check, call, names)
    for check in (check_a_save_that_hangs, check_a_stop_while_a_save_hangs)
    for call in sorted(calls)
]
with ThreadPoolExecutor(len(cases)) as pool:
    runs = {f"{check.__name__}, in {call}": pool.submit(check, call, names) for check, call, names in cases}

failures = [f"{case}: {run.exception()}" for case, run in runs.items() if run.exception()]
assert not failures, "\n".join(failures)
