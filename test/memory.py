#!/usr/bin/env python3
"""Searches an optimized program's whole memory for a password that its pool should have wiped."""

import os
import signal
import subprocess
import sys
import tempfile
from contextlib import contextmanager
from pathlib import Path

PASSWORD_SIZE = 64
FRAGMENT_SIZE = 8
ZEROS = bytes(1 << 16)
LOSE_PASSWORD = "tests/programs/lose_password.stet"
PANICS = 6


@contextmanager
def stopped(pid):
    """Holds a program's memory still. Otherwise the runtime unmaps a large block a second or two
    after it's freed, even while the program is waiting for input."""
    os.kill(pid, signal.SIGSTOP)
    _, status = os.waitpid(pid, os.WUNTRACED)
    assert os.WIFSTOPPED(status), "the program ended before it was searched"
    try:
        yield
    finally:
        os.kill(pid, signal.SIGCONT)


def copies(pid, password):
    """Returns how often the commonest fragment of the password is in the writable memory."""
    regions = []
    with open(f"/proc/{pid}/maps") as maps, open(f"/proc/{pid}/mem", "rb", 0) as memory:
        for line in maps:
            addresses, access = line.split()[:2]
            if access.startswith("rw"):
                start, end = (int(address, 16) for address in addresses.split("-"))
                memory.seek(start)
                # A program with tasks reserves hundreds of megabytes that it never touches.
                blocks = (memory.read(min(len(ZEROS), end - at)) for at in range(start, end, len(ZEROS)))
                regions.append(b"".join(block for block in blocks if block != ZEROS))
    fragments = [password[at:at + FRAGMENT_SIZE] for at in range(0, PASSWORD_SIZE, FRAGMENT_SIZE)]
    return max(sum(region.count(fragment) for region in regions) for fragment in fragments)


def send(child, data):
    child.stdin.write(data)
    child.stdin.flush()


def check_stage(child, stage, password, expected):
    assert child.stdout.readline().decode().strip() == stage
    with stopped(child.pid):
        found = copies(child.pid, password)
    assert found == expected, f"{stage}: {found} copies of the password, and not {expected}"
    send(child, b"\n")


def check_program(source, folder, rounds):
    """Sends a new password for each round, which says how many copies each stage should have."""
    program = f"{folder}/{Path(source).stem}"
    subprocess.run(["stet", "build", source, "-o", program], check=True)
    with subprocess.Popen([program], stdin=subprocess.PIPE, stdout=subprocess.PIPE) as child:
        for stages in rounds:
            password = os.urandom(PASSWORD_SIZE)
            send(child, password)
            for stage, expected in stages.items():
                check_stage(child, stage, password, expected)
    assert child.returncode == 0


if not os.path.exists("/proc/self/mem"):
    with open(os.environ["SKIP_FILE"], "w") as reason:
        reason.write("this system has no /proc to read a process's memory from")
    sys.exit(0)

os.makedirs("tmp", exist_ok=True)
with tempfile.TemporaryDirectory(prefix="memory_", dir="tmp") as folder:
    check_program("tests/programs/hold_password.stet", folder,
                  [{"one view": 1, "released": 0}, {"one view": 1, "freed": 0}] * 2)
    check_program(LOSE_PASSWORD, folder, [{"held": 1, "lost": 0}] * PANICS)

    without_wiping = Path(folder, "without_wiping.stet")
    without_wiping.write_text(Path(LOSE_PASSWORD).read_text().replace("\nmust wipe memory\n", ""))
    check_program(without_wiping, folder, [{"held": 1, "lost": 1}] * PANICS)
