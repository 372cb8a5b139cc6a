#!/usr/bin/env python3
"""A staff list with a role that doesn't exist stops the relay, even if it comes through a pipe."""
import os
import pathlib
import subprocess
import threading

from relay import COMMAND

STAFF = b"eve 3 secret-token-of-eve\neve 0 second-token-of-eve\n"

os.mkfifo("fifo")
threading.Thread(target=pathlib.Path("fifo").write_bytes, args=[STAFF], daemon=True).start()
for path in ["/dev/stdin", "fifo"]:
    relay = subprocess.run([*COMMAND, "--staff", path], input=STAFF, stdout=subprocess.PIPE, timeout=20)
    assert (relay.returncode, relay.stdout) == (2, b""), (path, relay)
