#!/usr/bin/env python3
"""Checks that the built program's peak memory doesn't grow with the page, or with a hunt."""
import ctypes
import os
import subprocess
import sys

PROGRAM = os.environ["PROGRAM"]
FULL_PAGE = "\n".join(["8S8S8S8S8S8S8"] * 7)
PR_SET_CHILD_SUBREAPER = 36

if sys.platform != "linux":
    with open(os.environ["SKIP_FILE"], "w") as reason:
        reason.write("it measures memory in a way that needs Linux")
    sys.exit()

# A process's peak includes that of the one it was forked from, and Python's would hide the
# program's. So a shell starts the program and leaves, and this script adopts it.
assert ctypes.CDLL(None).prctl(PR_SET_CHILD_SUBREAPER, 1, 0, 0, 0) == 0


def peak_kb(arguments):
    """The shell's child waits for its input to close, so that it can't end before the shell."""
    script = 'exec 3<&0; (read -r _ <&3; exec "$@") &'
    command = ["sh", "-c", script, "sh", PROGRAM, *arguments]
    with open("printed", "wb") as printed:
        shell = subprocess.Popen(command, stdin=subprocess.PIPE, stdout=printed)
    assert shell.wait() == 0
    shell.stdin.close()

    _, status, usage = os.wait4(-1, 0)
    assert status == 0
    return usage.ru_maxrss


def page_peak_kb(clue, dpi, out):
    peak = peak_kb([clue, "--dpi", str(dpi), "-o", out])
    assert os.path.getsize("printed" if out == "-" else out) > 18 * dpi * dpi
    return peak


def hunt_peak_kb(pages, dpi, out, with_hints):
    with open("hunt.txt", "w") as hunt:
        hunt.write(f"{FULL_PAGE}\n\n" * pages)
    hints = ["--hints"] if with_hints else []
    peak = peak_kb(["--hunt", "hunt.txt", "--dpi", str(dpi), "-o", out, *hints])
    with open("printed") as key:
        assert len(key.readlines()) == (3 if with_hints else 2) * pages + 2
    assert out == os.devnull or os.path.getsize(out) > pages * 18 * dpi * dpi
    return peak


# The largest page has 576 times the pixels of the smallest, and its file is 26 MB.
for out in ["saved.png", "-"]:
    for clue in ["W", FULL_PAGE]:
        smallest, largest = page_peak_kb(clue, 50, out), page_peak_kb(clue, 1200, out)
        print(f"-o {out}: {smallest} KB at 50 dpi, and {largest} KB at 1200")
        assert largest < smallest + 1024 and largest < 4096

# The largest hunt is 2.6 GB, so that one isn't kept.
for dpi, out in [(200, "saved.pdf"), (1200, os.devnull)]:
    for with_hints in [False, True]:
        shortest, longest = (hunt_peak_kb(pages, dpi, out, with_hints) for pages in (1, 99))
        print(f"at {dpi} dpi, {with_hints=}: {shortest} KB for 1 page, and {longest} KB for 99")
        assert longest < shortest + 1024 and longest < 4096
