#!/usr/bin/env python3
"""Runs the built program with real files, pipes and links as its outputs."""
import os
import subprocess

PROGRAM = os.environ["PROGRAM"]
REFUSAL = (
    b"stereogram: a hunt's PDF can't go to standard output, since its key does (see --help)\n"
)


def read(path):
    with open(path, "rb") as file:
        return file.read()


def check_the_key_stays_out_of_the_players_pdf():
    os.symlink("/dev/stdout", "out.pdf")
    for rest in [
        "out.pdf > players.pdf",
        "/dev/fd/3 > players.pdf 3>&1",
        "//dev/stdout | cat > players.pdf",
        "players.pdf > players.pdf",
    ]:
        command = f'"$PROGRAM" --hunt hunt.txt -o {rest}'
        ended = subprocess.run(["bash", "-o", "pipefail", "-c", command], capture_output=True)
        assert (ended.returncode, ended.stderr) == (2, REFUSAL), rest
        assert read("players.pdf") == b"", rest


with open("hunt.txt", "w") as hunt:
    hunt.write("Under the old oak\n@ the oak by the pond\n")

check_the_key_stays_out_of_the_players_pdf()
