#!/usr/bin/env python3
"""Has strace fail the built program's system calls as it saves, and checks what it then says."""
import os
import pathlib
import subprocess
import sys

PROGRAM = os.environ["PROGRAM"]
JOBS = [
    (["oak", "--dpi", "50"], "picture", "couldn't write the picture"),
    (["--hunt", "hunt.txt", "--dpi", "50"], "PDF", "couldn't save the PDF"),
]

if subprocess.run("strace true", shell=True, capture_output=True).returncode != 0:
    pathlib.Path(os.environ["SKIP_FILE"]).write_text("it needs strace")
    sys.exit()


def complaint(arguments, out, fault, **options):
    command = ["strace", "-o", os.devnull, "-e", f"inject={fault}", PROGRAM, *arguments, "-o", out]
    ended = subprocess.run(command, capture_output=True, text=True, **options)
    assert (ended.returncode, ended.stdout) == (3, ""), (out, fault)
    return ended.stderr.splitlines()[-1]


pathlib.Path("hunt.txt").write_text("Look up\n")
os.mkdir("kept")
os.symlink("kept/file", "link")
saved = pathlib.Path("kept/file")

for arguments, noun, unsaved in JOBS:
    subprocess.run([PROGRAM, *arguments, "-o", saved], check=True, capture_output=True)
    whole = saved.read_bytes()
    there = f"the new {noun} is there, but may not be safely on the disk"

    for error in ["EIO", "ENOSPC", "EDQUOT"]:
        for out in ["kept/file", "link"]:
            for call, when, message, left in [
                ("pwrite64", 1, unsaved, b"old"),
                ("fsync", 1, unsaved, b"old"),
                ("/^rename", 1, unsaved, b"old"),
                ("fsync", 2, there, whole),
            ]:
                saved.write_bytes(b"old")
                said = complaint(arguments, out, f"{call}:error={error}:when={when}")
                assert said.startswith(f"stereogram: {message}: "), (out, call, when, said)
                assert saved.read_bytes() == left and os.listdir("kept") == ["file"], said

        # A descriptor's empty file is written directly, so it only has one sync.
        for call, message, left in [("pwrite64", unsaved, b""), ("fsync", there, whole)]:
            with saved.open("wb") as file:
                fault, fd = f"{call}:error={error}:when=1", file.fileno()
                said = complaint(arguments, f"/dev/fd/{fd}", fault, pass_fds=[fd])
            assert said.startswith(f"stereogram: {message}: "), (call, said)
            assert saved.read_bytes() == left, said
