"""Times twenty treasure hunts of a dozen clues, with a run and a saved file for each clue.

    python3 bench/hunts.py tmp/old tmp/new

The programs take turns at each clue, since a disk's speed drifts. Their files have to agree.
"""
import hashlib
import os
import random
import statistics
import sys
import tempfile
import time

ROUNDS = 5
WORDS = """look under behind inside near the the old red big oak gate shed clock stairs garden
kitchen window bench dig by walk ten steps north find key box blue door apple tree well""".split()


def clues(rng):
    short = [" ".join(rng.choices(WORDS, k=rng.randint(3, 8))) for _ in range(11)]
    return short + ["\n".join(" ".join(rng.sample(WORDS, 2))[:13] for _ in range(6))]


def load():
    rng = random.Random(1)
    for hunt in range(20):
        for clue in clues(rng):
            yield [clue, "--seed", str(1000 + hunt), "--dpi", "300" if hunt % 2 else "200"]


def run(program, arguments, path):
    """Returns the seconds that passed, the processor's seconds, and a hash of the file."""
    start = time.perf_counter()
    child = os.posix_spawn(program, [program, *arguments, "-o", path], {})
    _, status, usage = os.wait4(child, 0)
    seconds = time.perf_counter() - start
    assert status == 0, arguments
    with open(path, "rb") as file:
        digest = hashlib.sha256(file.read()).digest()
    os.remove(path)
    return seconds, usage.ru_utime + usage.ru_stime, digest


programs = sys.argv[1:]
elapsed, busy = ([[0] * ROUNDS for _ in programs] for _ in range(2))
with tempfile.TemporaryDirectory() as folder:
    for round_number in range(ROUNDS):
        for arguments in load():
            digests = set()
            for at in random.sample(range(len(programs)), len(programs)):
                seconds, processor, digest = run(programs[at], arguments, f"{folder}/clue.png")
                elapsed[at][round_number] += seconds
                busy[at][round_number] += processor
                digests.add(digest)
            assert len(digests) == 1, arguments

for program, seconds, processor in zip(programs, elapsed, busy):
    print(f"{program}: {statistics.median(seconds):.3f} s, "
          f"of which {statistics.median(processor):.3f} s on the processor")
