#!/usr/bin/env python3
"""Runs the built program, and reads its pages as a printer and a pair of eyes would."""
import hashlib
import os
import subprocess
import tempfile
import time

from png_reader import decode

PROGRAM = os.environ["PROGRAM"]
LONG_CLUE = "Look behind grandmother's clock, then walk 20 steps north and dig by the gate!"


def make(clue, *options):
    command = [PROGRAM, clue, "-o", "-", *options]
    return subprocess.run(command, check=True, stdout=subprocess.PIPE).stdout


def separation_seen(rows, x, y):
    """Returns the one separation at which all the pairs around a spot match, or None."""
    def colour(x, y):
        return rows[y][x // 4] >> (6 - 2 * (x % 4)) & 3

    patch = [(x + dx, y + dy) for dx in range(-2, 3) for dy in range(-2, 3)]
    matches = [
        s for s in range(60, 180)
        if all(colour(x - s // 2, y) == colour(x - s // 2 + s, y) for x, y in patch)
    ]
    return matches[0] if len(matches) == 1 else None


def check_the_letters_can_be_seen():
    # At 100 dpi, the wall's pairs are 124 pixels apart and the letters' are 117. This looks at
    # spots 14 mm apart, which for this clue are all well on or off a stroke.
    rows = decode(make("HI.")).rows
    marks = {124: ".", 117: "#"}
    seen = [
        "".join(
            marks.get(separation_seen(rows, round(x / 0.254), round(y / 0.254)), "?")
            for x in range(50, 205, 14)
        )
        for y in range(56, 141, 14)
    ]
    assert seen == [
        "............",
        ".#..#.###...",
        ".#..#..#....",
        ".####..#....",
        ".#..#..#....",
        ".#..#.###.#.",
        "............",
    ], seen


def check_a_page_can_be_made_again():
    # A change to this hash means that a lost page can no longer be reprinted from its seed.
    digest = hashlib.sha256(make("under the old oak", "--seed", "7")).hexdigest()
    assert digest == "84e2757c3e37784a645a06d8f1682f1a30887dc2ff2135aea548d97bdbb16ca0", digest


def check_many_pages_can_be_made_again():
    # The hash is of the pages that the first, untuned version made.
    clues = ["ABCDEFGHIJKLM NOPQRSTUVWXYZ", "0123456789 .,:;!?'\"-+=/()<>", "W", LONG_CLUE]
    digest = hashlib.sha256()
    for dpi in [50, 51, 54, 55, 72, 127, 200, 254, 300, 333, 600, 945, 1200]:
        for clue in clues:
            digest.update(make(clue, "--seed", str(dpi**6), "--dpi", str(dpi)))
    expected = "9d6d23c22b792c979916617bc3b40b2d8b62dbcf4c565c486f59c5235a44751e"
    assert digest.hexdigest() == expected, digest.hexdigest()


def check_files_links_and_pipes_get_the_same_page():
    page = make("oak", "--dpi", "200")
    with tempfile.TemporaryDirectory() as folder:
        file, link, pipe = (f"{folder}/{name}" for name in ["file", "link", "pipe"])
        os.symlink(file, link)
        os.mkfifo(pipe)
        for out in [file, link, pipe]:
            with open(file, "w") as old:
                old.write("an earlier page")
            child = subprocess.Popen([PROGRAM, "oak", "--dpi", "200", "-o", out])
            if out != pipe:
                child.wait()
            with open(out, "rb") as saved:
                assert saved.read() == page, out
            assert child.wait() == 0
        assert os.path.islink(link)


def check_a_dozen_pages_take_seconds():
    start = time.monotonic()
    pages = [make(LONG_CLUE, "--seed", str(seed), "--dpi", "240") for seed in range(12)]
    seconds = time.monotonic() - start
    print(f"a dozen pages of 4 million pixels took {seconds:.2f} s")
    assert seconds < 10 and len(set(pages)) == 12


def check_the_smallest_and_largest_pages():
    # At 51 dpi, a row's last byte has spare pixels.
    for dpi in [50, 51, 1200]:
        assert decode(make(LONG_CLUE, "--dpi", str(dpi))).width == 10 * dpi


check_the_letters_can_be_seen()
check_a_page_can_be_made_again()
check_many_pages_can_be_made_again()
check_files_links_and_pipes_get_the_same_page()
check_a_dozen_pages_take_seconds()
check_the_smallest_and_largest_pages()
