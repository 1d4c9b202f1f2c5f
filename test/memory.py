#!/usr/bin/env python3
"""Searches an optimized program's whole memory for a password that its pool should have wiped."""

import os
import subprocess
import sys
import tempfile

PASSWORD_SIZE = 64
FRAGMENT_SIZE = 8


def copies(pid, password):
    """Returns how often the commonest fragment of the password is in the writable memory."""
    regions = []
    with open(f"/proc/{pid}/maps") as maps, open(f"/proc/{pid}/mem", "rb", 0) as memory:
        for line in maps:
            addresses, access = line.split()[:2]
            if access.startswith("rw"):
                start, end = (int(address, 16) for address in addresses.split("-"))
                memory.seek(start)
                regions.append(memory.read(end - start))
    fragments = [password[at:at + FRAGMENT_SIZE] for at in range(0, PASSWORD_SIZE, FRAGMENT_SIZE)]
    return max(sum(region.count(fragment) for region in regions) for fragment in fragments)


def send(child, data):
    child.stdin.write(data)
    child.stdin.flush()


def check_stage(child, stage, password, expected):
    assert child.stdout.readline().decode().strip() == stage
    found = copies(child.pid, password)
    assert found == expected, f"{stage}: {found} copies of the password, and not {expected}"
    send(child, b"\n")


if not os.path.exists("/proc/self/mem"):
    with open(os.environ["SKIP_FILE"], "w") as reason:
        reason.write("this system has no /proc to read a process's memory from")
    sys.exit(0)

with tempfile.TemporaryDirectory() as folder:
    program = f"{folder}/hold_password"
    subprocess.run(["stet", "build", "tests/programs/hold_password.stet", "-o", program], check=True)
    with subprocess.Popen([program], stdin=subprocess.PIPE, stdout=subprocess.PIPE) as child:
        for last_stage in ["released", "freed"]:
            password = os.urandom(PASSWORD_SIZE)
            send(child, password)
            check_stage(child, "one view", password, 1)
            check_stage(child, last_stage, password, 0)
    assert child.returncode == 0
