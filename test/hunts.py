#!/usr/bin/env python3
"""Runs the built program on hunts, and reads their PDFs as a viewer would, from the end."""
import hashlib
import os
import random
import re
import subprocess

from png_reader import decode

PROGRAM = os.environ["PROGRAM"]
POINTS_PER_MM = 72 / 25.4
TOKEN = re.compile(rb"\s*(<<|>>|\[|\]|<[0-9a-f]*>|\d+ 0 R|/\w+|[\d.]+|false)")


def parse(data, at):
    """Returns the value at an offset, and its end. It knows no text strings, so it fails on one."""
    match = TOKEN.match(data, at)
    token, at = match[1].decode(), match.end()
    if token in ("<<", "["):
        items = []
        while True:
            item, at = parse(data, at)
            if item == {"<<": ">>", "[": "]"}[token]:
                return (items if token == "[" else dict(zip(items[::2], items[1::2]))), at
            items.append(item)
    return (float(token) if re.fullmatch(r"[\d.]+", token) else token), at


def read_objects(pdf):
    """Returns the objects by reference, and the catalog. The file must have nothing else."""
    table_at = int(re.search(rb"startxref\n(\d+)\n%%EOF\n\Z", pdf[-40:])[1])
    table = re.fullmatch(
        rb"xref\n0 (\d+)\n0{10} 65535 f \n((?:\d{10} 00000 n \n)*)"
        rb"trailer\n(<<.*>>)\nstartxref\n\d+\n%%EOF\n",
        pdf[table_at:],
    )
    offsets = [int(entry[:10]) for entry in table[2].splitlines()]
    trailer, _ = parse(table[3], 0)
    assert trailer["/Size"] == int(table[1]) == len(offsets) + 1

    objects, at = {}, re.match(rb"%PDF-1\.7\n%[\x80-\xff]{4,}\n", pdf).end()
    for offset, number in sorted((offset, index + 1) for index, offset in enumerate(offsets)):
        heading = b"%d 0 obj\n" % number
        assert offset == at and pdf.startswith(heading, at)
        entries, at = parse(pdf, at + len(heading))
        ending = b"\nendobj\n"
        if "/Length" in entries:
            assert pdf.startswith(b"\nstream\n", at)
            start = at + len(b"\nstream\n")
            at = start + int(entries["/Length"])
            entries["stream"] = pdf[start:at]
            ending = b"\nendstream" + ending
        assert pdf.startswith(ending, at)
        at += len(ending)
        objects[f"{number} 0 R"] = entries
    assert at == table_at
    return objects, objects[trailer["/Root"]]


def read_sheets(path):
    """Returns each sheet's box, drawing commands and picture, in order."""
    with open(path, "rb") as file:
        objects, catalog = read_objects(file.read())
    assert catalog["/Type"] == "/Catalog"
    assert catalog["/ViewerPreferences"] == {"/PrintScaling": "/None", "/Duplex": "/Simplex"}
    tree = objects[catalog["/Pages"]]
    assert tree["/Type"] == "/Pages" and tree["/Count"] == len(tree["/Kids"])
    assert len(objects) == 2 + 3 * tree["/Count"]

    sheets = []
    for sheet in (objects[kid] for kid in tree["/Kids"]):
        assert sheet["/Type"] == "/Page" and sheet["/Parent"] == catalog["/Pages"]
        picture = objects[sheet["/Resources"]["/XObject"]["/Picture"]]
        sheets.append((sheet["/MediaBox"], objects[sheet["/Contents"]]["stream"].decode(), picture))
    return sheets


def picture_alone(clue, options):
    """Returns the clue's own PNG, as the entries that its picture must have in a PDF."""
    png = decode(subprocess.check_output([PROGRAM, clue, "-o", "-", *options]))
    rows = b"".join(png.rows)
    return {
        "/Type": "/XObject", "/Subtype": "/Image", "/Width": png.width, "/Height": png.height,
        "/ColorSpace": ["/Indexed", "/DeviceRGB", 3, f"<{png.palette.hex()}>"],
        "/BitsPerComponent": png.bits, "/Interpolate": "false",
        "/Length": len(rows), "stream": rows,
    }


def millimetres(points):
    return [round(float(length) / POINTS_PER_MM, 2) for length in points]


def number_on(box, commands, paper):
    """Checks where everything is, and returns the number's strokes in the font's units."""
    drawn = re.fullmatch(
        r"q (\S+) 0 0 (\S+) (\S+) (\S+) cm /Picture Do Q\n"
        r"0 G 1 J (\S+) w\n((?:\S+ \S+ m \S+ \S+ l\n)+)S",
        commands,
    )
    width, height, left, foot, pen = millimetres(drawn.groups()[:5])
    assert millimetres(box) == [0, 0, *paper] and (width, height) == (254, 184)
    assert abs(2 * left + width - paper[0]) < 0.02 and abs(2 * foot + height - paper[1]) < 0.02

    ends = millimetres(re.findall(r"[\d.]+", drawn[6]))
    xs, ys = [x - left for x in ends[::2]], [foot + height - y for y in ends[1::2]]
    assert abs(max(ys) - min(ys) + pen - 6) < 0.02
    assert pen < min(xs) and max(xs) < 20 and pen < min(ys) and max(ys) < 12 - pen
    unit = pen / 2
    across, down = ([round((end - min(ends)) / unit) for end in ends] for ends in (xs, ys))
    return " ".join(f"{x},{y}" for x, y in zip(across, down))


def run(arguments, **streams):
    streams = {"stdout": subprocess.PIPE, "stderr": subprocess.PIPE, **streams}
    return subprocess.run([PROGRAM, *arguments], **streams)


def make(hunt, *options):
    run(["--hunt", "-", "-o", "hunt.pdf", *options], input=hunt.encode()).check_returncode()
    return read_sheets("hunt.pdf")


def check_each_picture_is_the_one_that_its_clue_gives_alone():
    hunt = "\ufeff@ shed\r\n It’s   cold\r\n# easy?\r\n\tin here \r\n\r\n"
    hunt += "W\n\nhippopotamus....\n\nW"
    clues = ["It’s   cold\nin here", "W", "hippopotamus....", "W"]

    # At 51 and 333 dpi, a row's last byte has spare pixels.
    for dpi in [None, 50, 51, 128, 333, 1200]:
        options = ["--dpi", str(dpi), "--seed", str(dpi**6)] if dpi else []
        sheets = make(hunt, *options)
        assert len(sheets) == len(clues)
        for (_, _, picture), clue in zip(sheets, clues):
            assert picture == picture_alone(clue, options), (dpi, clue)


def check_99_sheets_are_in_order_and_numbered():
    clues = [f"Clue {100 - number}" for number in range(1, 100)]
    for name, paper in [("a4", (297, 210)), ("letter", (279.4, 215.9))]:
        sheets = make("\n\n".join(clues), "--dpi", "50", "--paper", name)
        numbers = [number_on(box, commands, paper) for box, commands, _ in sheets]
        assert len(set(numbers)) == 99
        assert numbers[0] == "0,2 2,0 2,0 2,8"
        assert numbers[70] == "0,0 5,0 5,0 2,8 9,2 11,0 11,0 11,8"
    for (_, _, picture), clue in zip(sheets, clues):
        assert picture == picture_alone(clue, ["--dpi", "50"]), clue


def check_a_hunt_can_be_made_again():
    make("Under the old oak\n@ the oak by the pond\n\nDig by the gate!\n", "--seed", "7")
    with open("hunt.pdf", "rb") as file:
        digest = hashlib.sha256(file.read()).hexdigest()
    assert digest == "a1cff0407e416a32886df2b980d3e88890aeb29d3c9778c0a3b8aedff3064b28", digest


def check_the_hunt_file_is_safe_under_any_name():
    with open("hunt.txt", "w") as file:
        file.write("Look up\n")
    os.symlink("hunt.txt", "soft")
    os.link("hunt.txt", "hard")
    for hunt in ["hunt.txt", "soft", "-"]:
        for out in ["hunt.txt", "soft", "hard"]:
            with open("hunt.txt") as file:
                ended = run(["--hunt", hunt, "-o", out], stdin=file)
            assert (ended.returncode, ended.stdout) == (2, b""), (hunt, out)
    with open("hunt.txt") as file:
        assert file.read() == "Look up\n"


def check_a_lost_key_is_reported():
    reading, writing = os.pipe()
    os.close(reading)
    ended = run(["--hunt", "-", "-o", "keyless.pdf"], input=b"Look up", stdout=writing)
    assert ended.returncode == 3 and b"saved the PDF, but couldn't print the key" in ended.stderr
    assert len(read_sheets("keyless.pdf")) == 1


def read_font():
    """Returns each character's paths, as lists of points."""
    with open(os.path.join(os.path.dirname(__file__), "../src/font.stet"), encoding="utf-8") as file:
        outlines = re.findall(r"""'\\?(.)' +=> "([\d ,]+)"\n""", file.read())
    return {
        character: [[(int(x), int(y)) for x, y in path.split()] for path in paths.split(",")]
        for character, paths in outlines
    }


def plain_hint(words):
    def hide(word):
        start = re.match(r"\W*\w?", word)[0]
        rest, hidden = re.subn(r"\w", "_", word[len(start):])
        return start + rest if hidden else "_" * len(word)

    return " ".join(hide(word) for word in words.split())


def check_hint_is_drawn(hint, commands, paper, font):
    """Compares every stroke with where the hint's should be, and returns its letters' height."""
    ends, offset = [], 0
    for word in hint.split():
        for character in word:
            paths = [[(0, 8), (4, 8)]] if character == "_" else font[character]
            strokes = [stroke for path in paths for stroke in zip(path, path[1:])]
            ends += [(offset + x, y) for stroke in strokes for x, y in stroke]
            width = max(x for x, _ in ends)
            offset = width + 4
        offset = width + 9

    # The pen reaches one unit past the strokes on every side.
    unit = min(4 / 10, 254 / (width + 2))
    top = (paper[1] - 184) / 2 - 2
    expected = [2 * unit]
    for x, y in ends:
        expected += [paper[0] / 2 + (x - width / 2) * unit, top - (y + 1) * unit]

    assert re.fullmatch(r"\n0 G 1 J \S+ w\n(\S+ \S+ m \S+ \S+ l\n)+S", commands), hint
    drawn = [float(length) / POINTS_PER_MM for length in re.findall(r"\S+\.\d+", commands)]
    assert len(drawn) == len(expected), hint
    assert all(abs(a - b) < 0.001 for a, b in zip(drawn, expected)), hint

    # Many printers can't reach the last quarter of an inch.
    assert min(drawn[2::2]) - drawn[0] / 2 > 6.35, hint
    return 10 * unit


def random_clue(rng, characters):
    """Even in the widest letters, each of its lines fits the page."""
    lines = [
        rng.choices(characters) + rng.choices(characters + [" "] * 10, k=rng.randint(0, 9))
        for _ in range(rng.randint(1, 7))
    ]
    return "\n".join("".join(line) for line in lines)


def check_each_sheet_gains_the_keys_hint_and_nothing_else():
    font, rng = read_font(), random.Random(1)
    longest = "\n".join(["." * 34] * 7)
    clues = ["It’s well-hidden!", "4 7 1", "Quick, jump;", "\n".join(["1" * 22] * 7), longest]
    clues += [random_clue(rng, list(font)) for _ in range(99 - len(clues))]
    hunt = "\n\n".join(clues)
    for name, paper in [("a4", (297, 210)), ("letter", (279.4, 215.9))]:
        options = ["--dpi", "50", "--paper", name]
        ended = run(["--hunt", "-", "-o", "hints.pdf", "--hints", *options], input=hunt.encode())
        ended.check_returncode()
        entries = re.findall(r"(?m)^\d+\. (.*) \(\d+ mm\)\n.*\n   Hint: (.*)", ended.stdout.decode())
        hinted, bare = read_sheets("hints.pdf"), make(hunt, *options)
        assert len(entries) == len(hinted) == len(bare) == 99

        heights = []
        for (lines, hint), (box, commands, picture), sheet in zip(entries, hinted, bare):
            assert hint == plain_hint(lines.replace(" | ", " ")), lines
            end = len(sheet[1])
            assert (box, commands[:end], picture) == sheet, lines
            heights.append(check_hint_is_drawn(hint, commands[end:], paper, font))
        assert min(heights) < 2 and max(heights) == 4


check_each_picture_is_the_one_that_its_clue_gives_alone()
check_99_sheets_are_in_order_and_numbered()
check_a_hunt_can_be_made_again()
check_the_hunt_file_is_safe_under_any_name()
check_a_lost_key_is_reported()
check_each_sheet_gains_the_keys_hint_and_nothing_else()
