"""Times twenty treasure hunts of a dozen clues, first as a PNG for each clue and then with --hunt.

    python3 bench/hunts.py tmp/old tmp/new

The programs take turns at each run, since a disk's speed drifts. Their files have to agree.
"""
import hashlib
import os
import random
import statistics
import sys
import tempfile
import time

ROUNDS = 5
WORDS = """look under behind inside near the the old red big oak gate shed clock stairs garden
kitchen window bench dig by walk ten steps north find key box blue door apple tree well""".split()


def clues(rng):
    short = [" ".join(rng.choices(WORDS, k=rng.randint(3, 8))) for _ in range(11)]
    return short + ["\n".join(" ".join(rng.sample(WORDS, 2))[:13] for _ in range(6))]


def load(folder):
    """Writes the hunt files, and returns the runs that make PNGs and those that make PDFs."""
    rng, pages, hunts = random.Random(1), [], []
    for number in range(20):
        options = ["--seed", str(1000 + number), "--dpi", "300" if number % 2 else "200"]
        hunt, path = clues(rng), f"{folder}/hunt{number}.txt"
        with open(path, "w") as file:
            file.write("\n\n".join(hunt))
        pages += [[clue, *options] for clue in hunt]
        hunts.append(["--hunt", path, *options] + (["--hints"] if number < 10 else []))
    return pages, hunts


def run(program, arguments, path):
    """Returns the seconds that passed, the processor's seconds, and a hash of the file."""
    no_key = [(os.POSIX_SPAWN_OPEN, 1, os.devnull, os.O_WRONLY, 0)]
    start = time.perf_counter()
    child = os.posix_spawn(program, [program, *arguments, "-o", path], {}, file_actions=no_key)
    _, status, usage = os.wait4(child, 0)
    seconds = time.perf_counter() - start
    assert status == 0, arguments
    with open(path, "rb") as file:
        digest = hashlib.sha256(file.read()).digest()
    os.remove(path)
    return seconds, usage.ru_utime + usage.ru_stime, digest


def compare(title, programs, runs, path):
    elapsed, busy = ([[0] * ROUNDS for _ in programs] for _ in range(2))
    for round_number in range(ROUNDS):
        for arguments in runs:
            digests = set()
            for at in random.sample(range(len(programs)), len(programs)):
                seconds, processor, digest = run(programs[at], arguments, path)
                elapsed[at][round_number] += seconds
                busy[at][round_number] += processor
                digests.add(digest)
            assert len(digests) == 1, arguments

    for program, seconds, processor in zip(programs, elapsed, busy):
        print(f"{title}, {program}: {statistics.median(seconds):.3f} s, "
              f"of which {statistics.median(processor):.3f} s on the processor")


with tempfile.TemporaryDirectory() as folder:
    pages, hunts = load(folder)
    compare("single clues", sys.argv[1:], pages, f"{folder}/clue.png")
    compare("whole hunts", sys.argv[1:], hunts, f"{folder}/hunt.pdf")
