"""Keeps play.sh and large_review.py from running at the same time. This file isn't a test.

The scripts are started side by side, and play.sh's tool often fails to remove Chromium's profile
(ENOTEMPTY) if the large review is loading the machine too. Either of the two may go first.

A shell script takes its turn with `python3 test/take_turns.py COMMAND...`.
"""
import contextlib
import fcntl
import subprocess
import sys


@contextlib.contextmanager
def turn():
    """Waits until no other script has the turn. One that's killed gives it up too."""
    with open(__file__) as lock:
        fcntl.flock(lock, fcntl.LOCK_EX)
        yield


if __name__ == "__main__":
    with turn():
        sys.exit(subprocess.call(sys.argv[1:]))
