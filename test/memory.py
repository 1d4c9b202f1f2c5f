#!/usr/bin/env python3
"""Searches an optimized program's whole memory for a password that its pool should have wiped."""

import os
import re
import signal
import subprocess
import sys
import tempfile
from contextlib import contextmanager
from pathlib import Path

PASSWORD_SIZE = 64
FRAGMENT_SIZE = 8
BLOCK_SIZE = 1 << 16
# Reads overlap, so that a fragment is found whole in the block where it starts.
READ_SIZE = BLOCK_SIZE + FRAGMENT_SIZE - 1
ZEROS = bytes(READ_SIZE)
LOSE_PASSWORD = "test_programs/lose_password.stet"
PANICS = 6
MAX_RUNS = 5


@contextmanager
def stopped(pid):
    """Holds a program's memory still. Otherwise the runtime unmaps a large freed chunk on a timer,
    even while the program is waiting for input."""
    os.kill(pid, signal.SIGSTOP)
    _, status = os.waitpid(pid, os.WUNTRACED)
    assert os.WIFSTOPPED(status), "the program ended before it was searched"
    try:
        yield
    finally:
        os.kill(pid, signal.SIGCONT)


def writable_regions(pid):
    rows = [line.split() for line in Path(f"/proc/{pid}/maps").read_text().splitlines()]
    bounds = [addresses.split("-") for addresses, access, *_ in rows if access.startswith("rw")]
    return [range(int(start, 16), int(end, 16)) for start, end in bounds]


def find_copies(pid, regions, password):
    """Returns the addresses of the commonest fragment of the password."""
    blocks = {}
    with open(f"/proc/{pid}/mem", "rb", 0) as memory:
        for region in regions:
            for at in region[::BLOCK_SIZE]:
                memory.seek(at)
                block = memory.read(min(READ_SIZE, region.stop - at))
                # A program with tasks reserves hundreds of megabytes that it never touches.
                if block != ZEROS:
                    blocks[at] = block

    def addresses_of(fragment):
        pattern = re.compile(re.escape(fragment))
        return [at + match.start() for at, block in blocks.items() for match in pattern.finditer(block)]

    fragments = [password[at:at + FRAGMENT_SIZE] for at in range(0, PASSWORD_SIZE, FRAGMENT_SIZE)]
    return max(map(addresses_of, fragments), key=len)


def send(child, data):
    child.stdin.write(data)
    child.stdin.flush()


def check_round(child, stages):
    """Sends a new password, and checks how many copies each stage has. Returns false if the
    password's memory was unmapped before a search, which then can't tell whether it was wiped."""
    password = os.urandom(PASSWORD_SIZE)
    send(child, password)
    copies, stayed_mapped = [], True
    for stage, expected in stages.items():
        assert child.stdout.readline().decode().strip() == stage
        with stopped(child.pid):
            regions = writable_regions(child.pid)
            if not all(any(address in region for region in regions) for address in copies):
                stayed_mapped, expected = False, 0
            copies = find_copies(child.pid, regions, password)
        assert len(copies) == expected, f"{stage}: {len(copies)} copies of the password, and not {expected}"
        send(child, b"\n")
    return stayed_mapped


def check_program(source, folder, rounds):
    """Passes once a run has had the right counts with every password's memory still mapped."""
    program = f"{folder}/{Path(source).stem}"
    subprocess.run(["stet", "build", source, "-o", program], check=True)
    for _ in range(MAX_RUNS):
        with subprocess.Popen([program], stdin=subprocess.PIPE, stdout=subprocess.PIPE) as child:
            stayed_mapped = [check_round(child, stages) for stages in rounds]
        assert child.returncode == 0
        if all(stayed_mapped):
            return
        print(f"{source}: a password's memory was unmapped before it was searched")
    sys.exit(f"{source}: none of {MAX_RUNS} runs could show whether the password was wiped")


if not os.path.exists("/proc/self/mem"):
    with open(os.environ["SKIP_FILE"], "w") as reason:
        reason.write("this system has no /proc to read a process's memory from")
    sys.exit(0)

os.makedirs("tmp", exist_ok=True)
with tempfile.TemporaryDirectory(prefix="memory_", dir="tmp") as folder:
    check_program("test_programs/hold_password.stet", folder,
                  [{"one view": 1, "released": 0}, {"one view": 1, "freed": 0}] * 2)
    check_program(LOSE_PASSWORD, folder, [{"held": 1, "lost": 0}] * PANICS)

    without_wiping = Path(folder, "without_wiping.stet")
    without_wiping.write_text(Path(LOSE_PASSWORD).read_text().replace("\nmust wipe memory\n", ""))
    check_program(without_wiping, folder, [{"held": 1, "lost": 1}] * PANICS)
