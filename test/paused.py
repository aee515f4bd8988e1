#!/usr/bin/env python3
"""Pauses the built program partway through publish, and changes its folder meanwhile."""
import os
import shutil
import signal
import subprocess
import sys
import time
from contextlib import contextmanager
from pathlib import Path

sys.dont_write_bytecode = True  # The helpers are in the project's own folder.
from program import PROGRAM

site = Path("site")


def publish(path):
    return subprocess.Popen([PROGRAM, "publish", path, site])


def contents():
    return {each.name: each.read_bytes() for each in site.iterdir()}


def is_between_saves():
    """A run that's stopped in the middle of a save has a draft, and would notice if that went."""
    names = os.listdir(site) if site.exists() else []
    return len(names) >= 50 and all(name.endswith(".svg") and name[0] != "." for name in names)


@contextmanager
def paused_run():
    """Stops a run once it has saved 50 files. After the block, that run has gone on to its end."""
    shutil.rmtree(site, ignore_errors=True)
    run = publish("full")
    try:
        while not is_between_saves():
            run.send_signal(signal.SIGCONT)
            time.sleep(0.001)
            run.send_signal(signal.SIGSTOP)
            _, status = os.waitpid(run.pid, os.WUNTRACED)
            assert os.WIFSTOPPED(status), "the run ended before it could be paused"
        yield run
    finally:
        run.send_signal(signal.SIGCONT)
        run.wait()


school = "club Chess, 100 seats:\n" + "".join(f"applicant Kid{at} Lee: Chess\n" for at in range(600))
Path("full").write_text(school)
Path("short").write_text(f"names: short\n{school}")

with paused_run() as first:
    shutil.rmtree(site)
    assert publish("short").wait() == 0
    second_site = contents()
is_untouched = contents() == second_site
assert (first.returncode, is_untouched) == (3, True), (first.returncode, is_untouched)

with paused_run() as first:
    for picture in site.glob("*.svg"):
        picture.unlink()
assert first.returncode == 3 and not (site / "index.html").exists()
