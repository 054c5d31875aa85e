// These tests run the real main on a simulated machine.
import server/scenarios {
  CommandResult, check_all_or_nothing, check_concurrent, main_host, read_file, read_file_bytes,
  run_command, write_file,
}
import file_details
import shlex
import sim

fn with_tool(scene: fn()) {
  scenarios.run(main, autostart: false, files: [("old.png", "an earlier page")], scene)
}

fn picture(arguments: Str) -> List<u8> {
  expect run_command("{arguments} -o clue.png") == CommandResult {}
  read_file_bytes("clue.png") else panic("nothing was saved")
}

const two_clues = "Under the old oak\n@ the oak by the pond\n\nDig by the gate!\n"

fn run_hunt(file: [u8], options: Str = "") -> CommandResult {
  write_file("hunt.txt", file)
  run_command("--hunt hunt.txt -o hunt.pdf {options}")
}

fn saved_pdf() -> List<u8> { read_file_bytes("hunt.pdf") else panic("nothing was saved") }

fn printed(lines: [Str]) -> CommandResult { CommandResult { stdout: lines.join("\n") + "\n" } }

// Making a single clue.

test "a clue becomes a PNG of the page's size" with scenarios {
  with_tool(() => {
    bytes = picture("'under the oak'")
    expect bytes[1..4] == "PNG".bytes and bytes.be32(16) == 1000 and bytes.be32(20) == 724
    expect picture("oak --dpi 50").be32(16) == 500
  })
}

test "the same clue and seed give the same file" with scenarios {
  with_tool(() => {
    expect picture("oak --dpi 50") == picture("oak --dpi 50 --seed 0")
    expect picture("oak --dpi 50") != picture("oak --dpi 50 --seed 18446744073709551615")
  })
}

table Refused | clue: Str        | message: Str {
  blank       | "' '"            | "the clue is blank"
  no_glyph    | "café"           | "the font has no é (U+00E9)"
  long_word   | "hippopotamuses" | "the word hippopotamuses is too long to be read on one line"
  long_clue   | "'mammoth mammoth mammoth mammoth mammoth mammoth mammoth mammoth'" | "the clue is too long to be read on one page"
}

test "a refused clue says why, and leaves the old file alone" with scenarios {
  with_tool(() => {
    for refused in Refused.all {
      expect run_command("{refused.clue} -o old.png")
        == CommandResult { exit_code: 1, stderr: "stereogram: {refused.message}\n" }
      expect read_file("old.png") == "an earlier page"
    }
  })
}

test "a clue in another encoding is refused for that" with scenarios {
  with_tool(() => {
    // This is it’s, as Windows-1252 has it. The font can draw that apostrophe.
    clue = system.decode_file_name(['i', 't', 0x92, 's'])
    expect run_command("'{clue}' -o old.png")
      == CommandResult { exit_code: 1, stderr: "stereogram: the clue isn't UTF-8 text\n" }
    expect read_file("old.png") == "an earlier page"
  })
}

// Each is part of a command line's bytes. `escape` is one of the private characters that stand in
// for stray bytes in an argument, but typed as itself.
type Typed = letter | byte(u8) | character(Char) | escape(u8)

fn Typed.bytes(self) -> List<u8> {
  match self {
    :letter => concat(["a"])
    :byte(byte) => [byte]
    :character(character) => concat(["{character}"])
    :escape(byte) => [0xf4, 0x8f, 0xba + byte / 64 % 2, 0x80 + byte % 64]
  }
}

test "whatever bytes a clue has, a refusal is true of them" (typed: List<Typed>) with scenarios {
  bytes = typed.flat_map(part => part.bytes())
  with_tool(() => {
    clue = system.decode_file_name(bytes)
    stderr = run_command(shlex.join(["--dpi", "50", "-o", "clue.png", "--", clue])).stderr
    expect stderr.contains("isn't UTF-8") == (bytes.utf8() is none)
    if stderr.cut_text(" (U+").1 is some(rest) {
      blamed = rest.trim_suffix(")\n").parse_digits(16)
      expect bytes.utf8_lossy().char_list().any(character => Int(character) == blamed)
    }
  })
}

// Making a hunt.

test "a hunt becomes a PDF on A4, and a key" with scenarios {
  with_tool(() => {
    expect run_hunt(two_clues) == printed([
      "1. UNDER | THE OLD | OAK (35 mm)",
      "   Hand out at the start",
      "2. DIG BY | THE | GATE! (42 mm)",
      "   Hide at: the oak by the pond",
      "Treasure",
      "   Hide at: the answer to 2",
    ])

    pdf = saved_pdf()
    expect pdf.starts_with("%PDF-") and pdf.ends_with("%%EOF\n") and pdf.contains("/Count 2 ")
    expect pdf.contains("[0 0 841.8898 595.2756]")
  })
}

test "a hunt from Windows, with comments, goes on Letter paper" with scenarios {
  with_tool(() => {
    file = "\u{feff}# Saturday's hunt\r\n\r\n  @  Zoë's shed & porch #2 \r\nIt’s   cold\r\n"
      + "# too easy?\r\n\tin here \r\n \t\r\n\r\nX\r\n\r\nCode 4–7–1\r\n@the safe"
    expect run_hunt(file, "--paper letter --seed 7 --dpi 150") == printed([
      "1. IT'S | COLD | IN HERE (36 mm)",
      "   Hand out at the start",
      "2. X (70 mm)",
      "   Hide at: Zoë's shed & porch #2",
      "3. CODE | 4-7-1 (55 mm)",
      "   Hide at: the answer to 2",
      "Treasure",
      "   Hide at: the safe",
    ])

    expect saved_pdf().contains("[0 0 792.0000 612.0000]")
  })
}

test "a hunt can come from standard input" with scenarios {
  with_tool(() => {
    input = "Look behind grandmother's clock, then walk 20 steps north and dig by the gate!\n"
      + "@ the gate\n"
    expect run_command("--hunt - -o one.pdf --dpi 50", input) == printed([
      "1. LOOK BEHIND | GRANDMOTHER'S | CLOCK, THEN | WALK 20 STEPS | NORTH AND DIG | BY THE GATE!"
        + " (17 mm)",
      "   Hand out at the start",
      "Treasure",
      "   Hide at: the gate",
    ])
  })
}

test "places and comments leave no trace in the PDF" with scenarios {
  with_tool(() => {
    expect run_hunt("oak\n\ngate", "--dpi 50").exit_code == 0
    bare = saved_pdf()
    expect run_hunt("# easy\n@ the pond\noak\n\ngate\n@ the lane\n", "--dpi 50").exit_code == 0
    expect saved_pdf() == bare
  })
}

fn expect_refused(file: [u8], messages: [Str], options: Str = "") {
  write_file("hunt.pdf", "an earlier hunt")
  stderr = messages.map(message => "stereogram: {message}\n").join("")
  expect run_hunt(file, options) == CommandResult { exit_code: 1, stderr }
  expect read_file("hunt.pdf") == "an earlier hunt"
}

test "a refused hunt has a line for each problem, and leaves the old PDF alone" with scenarios {
  with_tool(() => {
    expect_refused(
      "Under the old oak\n\n# the kitchen\n@ the cupboard\nSalt & pepper\n\nDig by the gate!\n\n"
        + "Look up\n@ the loft\n@ the roof\n",
      ["line 4: the font has no & (U+0026)", "line 9: the clue has more than one place"],
    )

    expect_refused("@ x\n\na\n@\n\nb\u{b}c", [
      "line 1: there's a place but no clue",
      "line 3: the place after @ is empty",
      "line 6: the font has no \\x0b (U+000B)",
    ])

    expect_refused("Look up\n\n@ the loft\n\nDig here\n@\n", [
      "line 3: there's a place but no clue",
      "line 5: the place after @ is empty",
    ])

    expect_refused("Go\n\n".repeat(100), ["the hunt has 100 clues, and can't have over 99"])
    expect_refused("# nothing yet\n", ["the hunt has no clues"])
    expect_refused(['i', 't', 0x92, 's'], ["the hunt isn't UTF-8 text"])
  })
}

test "a place that runs on, or has no blank line after it, makes its clue faulty" with scenarios {
  with_tool(() => {
    advice = "the clue has lines both above and below its place. "
      + "Keep the place to one line, put it first or last, and leave a blank line between clues"
    expect_refused(
      "Dig by the gate!\n@ the gate\n\n# the shed\nLook up\n@ the shed,\n  behind the mower\n\n"
        + "Under the old oak\n@ the oak\n# the blank line is missing\nGo north\n",
      ["line 5: {advice}", "line 9: {advice}"],
    )
  })
}

test "a place may come first or last, with comments on either side" with scenarios {
  with_tool(() => {
    file = "# first\n@ the shed\nLook in\n# too easy?\nthe shed\n\nLook\nup\n@ the loft\n# last\n"
    expect run_hunt(file) == printed([
      "1. LOOK IN | THE | SHED (36 mm)",
      "   Hand out at the start",
      "2. LOOK | UP (58 mm)",
      "   Hide at: the shed",
      "Treasure",
      "   Hide at: the loft",
    ])
  })
}

// Adding hints.

test "with hints, each page's entry in the key has a third line" with scenarios {
  with_tool(() => {
    expect run_hunt(two_clues, "--hints") == printed([
      "1. UNDER | THE OLD | OAK (35 mm)",
      "   Hand out at the start",
      "   Hint: U____ T__ O__ O__",
      "2. DIG BY | THE | GATE! (42 mm)",
      "   Hide at: the oak by the pond",
      "   Hint: D__ B_ T__ G___!",
      "Treasure",
      "   Hide at: the answer to 2",
    ])
  })
}

test "hints keep their punctuation, and change nothing else in the key" with scenarios {
  with_tool(() => {
    file = "It’s   well-hidden!\n@ the shed\n\n# the piano\nI have keys\nbut no door\n\n"
      + "“Walk” 20 steps — (north)\n@ Zoë's den\n"
    key: List<Str> = [
      "1. IT'S | WELL-HIDDEN! (20 mm)",
      "   Hand out at the start",
      "   Hint: I_'_ W___-______!",
      "2. I HAVE | KEYS | BUT NO | DOOR (31 mm)",
      "   Hide at: the shed",
      "   Hint: _ H___ K___ B__ N_ D___",
      `3. "WALK" | 20 STEPS | - | (NORTH) (31 mm)`,
      "   Hide at: the answer to 2",
      `   Hint: "W___" 2_ S____ _ (N____)`,
      "Treasure",
      "   Hide at: Zoë's den",
    ]

    expect run_hunt(file) == printed(key.filter(line => not line.contains("Hint:")))
    expect run_command("--hints --hunt hunt.txt -o hunt.pdf --paper letter --seed 7 --dpi 150")
      == printed(key)
  })
}

test "the longest word, the most lines and the largest seed make a hunt with hints" with scenarios {
  with_tool(() => {
    file = "hippopotamus....\n@ the zoo\n\n@ @home, #2\na\nb\nc\nd\ne\nf\ng\n\n(up) <left> 1+1=2\n"
    expect run_hunt(file, "--hints --seed 18446744073709551615 --dpi 51") == printed([
      "1. HIPPOPOTAMUS.... (16 mm)",
      "   Hand out at the start",
      "   Hint: H___________....",
      "2. A | B | C | D | E | F | G (17 mm)",
      "   Hide at: the zoo",
      "   Hint: _ _ _ _ _ _ _",
      "3. (UP) | <LEFT> | 1+1=2 (42 mm)",
      "   Hide at: @home, #2",
      "   Hint: (U_) <L___> 1+_=_",
      "Treasure",
      "   Hide at: the answer to 3",
    ])

    expect saved_pdf().contains("/Count 3 ")
  })
}

test "a full page's hint is still one line" with scenarios {
  with_tool(() => {
    input = "Look behind grandmother's clock, then walk 20 steps north and dig by the gate!\n"
      + "@ the gate\n"
    expect run_command("--hunt - -o one.pdf --hints --dpi 50", input) == printed([
      "1. LOOK BEHIND | GRANDMOTHER'S | CLOCK, THEN | WALK 20 STEPS | NORTH AND DIG | BY THE GATE!"
        + " (17 mm)",
      "   Hand out at the start",
      "   Hint: L___ B_____ G__________'_ C____, T___ W___ 2_ S____ N____ A__ D__ B_ T__ G___!",
      "Treasure",
      "   Hide at: the gate",
    ])
  })
}

test "a word that its hint would show whole is all blanks" with scenarios {
  with_tool(() => {
    file =
      "Locker 7\n@ the lockers\n\nCode: 4 7 1\n\nI spy 4-7-1 - 7!\n\nMorse ... --- ...\n\n4 7 1\n"
    expect run_hunt(file, "--hints") == printed([
      "1. LOCKER | 7 (38 mm)",
      "   Hand out at the start",
      "   Hint: L_____ _",
      "2. CODE: | 4 7 1 (52 mm)",
      "   Hide at: the lockers",
      "   Hint: C___: _ _ _",
      "3. I SPY | 4-7-1 | - 7! (43 mm)",
      "   Hide at: the answer to 2",
      "   Hint: _ S__ 4-_-_ _ __",
      "4. MORSE | ... --- | ... (43 mm)",
      "   Hide at: the answer to 3",
      "   Hint: M____ ___ ___ ___",
      "5. 4 7 | 1 (67 mm)",
      "   Hide at: the answer to 4",
      "   Hint: _ _ _",
      "Treasure",
      "   Hide at: the answer to 5",
    ])
  })
}

test "a clue with a blank in it is refused, with hints or without" with scenarios {
  with_tool(() => {
    options = each("--hints", "")
    expect_refused("Look up\n\nFill the g_p\n", ["line 3: the font has no _ (U+005F)"], options)
  })
}

// Wrong command lines.

test "a wrong command line exits with 2" with scenarios {
  with_tool(() => {
    for arguments in [
      "oak",
      "-o x",
      "oak -o x --dpi 49",
      "oak -o x --dpi 1201",
      "oak -o x --seed -1",
    ] {
      expect run_command(arguments).exit_code == 2
    }

    expect read_file("x") is none
  })
}

test "a wrong command line for a hunt exits with 2" with scenarios {
  with_tool(() => {
    write_file("hunt.txt", two_clues)
    for arguments in [
      "--hunt hunt.txt",
      "--hunt hunt.txt -o x oak",
      "--hunt hunt.txt -o x ''",
      "--hunt hunt.txt -o -",
      "--hunt hunt.txt -o /dev/stdout",
      "--hunt hunt.txt -o /proc/thread-self/fd/1",
      "--hunt hunt.txt -o x --paper a3",
      "oak -o x --paper a4",
    ] {
      ended = run_command(arguments)
      expect ended.exit_code == 2 and ended.stdout == ""
    }

    expect read_file("x") is none
  })
}

fn misuse(message: Str) -> CommandResult {
  CommandResult { exit_code: 2, stderr: "stereogram: {message} (see --help)\n" }
}

test "a hunt's options without a hunt exit with 2" with scenarios {
  with_tool(() => {
    expect run_command("'Under the old oak' -o clue.png --hints")
      == misuse("--hints is only for --hunt")
    expect run_command("'Look up' -o clue.png --paper letter")
      == misuse("--paper is only for --hunt")
    expect read_file_bytes("clue.png") is none
  })
}

test "standard output is refused for the key's sake, before the hunt is read" with scenarios {
  with_tool(() => {
    expect run_command("--hunt missing.txt -o {each("-", "/dev/stdout", "/dev/fd/1")}")
      == misuse("a hunt's PDF can't go to standard output, since its key does")
  })
}

test "the hunt file is never replaced by its PDF" with scenarios {
  with_tool(() => {
    write_file("hunt.txt", "Look up\n")
    for out in ["hunt.txt", "./hunt.txt"] {
      expect run_command("--hunt hunt.txt -o {out}") == misuse("--out is the hunt file itself")
    }

    expect read_file("hunt.txt") == "Look up\n"
  })
}

const needs_hunt = misuse("a single clue makes a PNG, so an --out that ends in .pdf needs --hunt")

test "forgetting --hunt doesn't replace a PDF with a picture" with scenarios {
  with_tool(() => {
    write_file("hunt.pdf", "an earlier hunt")
    expect run_command("hunt.txt -o hunt.pdf") == needs_hunt
    expect read_file_bytes("hunt.pdf") == "an earlier hunt".bytes
    expect run_command("'Salt & pepper' -o Clue.PDF") == needs_hunt
    expect run_command("hunt.pdf -o hunt.pdf.png") == CommandResult {}
  })
}

table Ending | text: Str | is_pdf: Bool {
  lower      | ".pdf"    | true
  upper      | ".PDF"    | true
  mixed      | ".pDf"    | true
  png        | ".png"    | false
  no_dot     | "_pdf"    | false
  longer     | ".pdfs"   | false
  shorter    | ".pd"     | false
  spaced     | ".pdf "   | false
}

test "a picture is saved under any name but a PDF's" (stem: [Typed; 2], endings: [Ending; 2])
    with scenarios {
  bytes = stem.flat_map(part => part.bytes()).filter(byte => byte is not 0 | '/')
  name = system.decode_file_name(bytes) + endings[0].text + endings[1].text
  with_tool(() => {
    (clue, exit_code) = each(("oak", 0), ("&", 1))
    ended = run_command(shlex.join([clue, "--dpi", "50", "--out={name}"]))
    if endings[1].is_pdf { expect ended == needs_hunt } else { expect ended.exit_code == exit_code }

    saved = main_host().edit_disk(disk => disk.files.count((path, _) => path != "old.png"))
    expect saved == if ended.exit_code == 0 { 1 } else { 0 }
  })
}

// Failures to read or save.

table Job | arguments: Str    | noun: Str | unsaved: Str {
  page    | "oak"             | "picture" | "couldn't write the picture"
  hunt    | "--hunt hunt.txt" | "PDF"     | "couldn't save the PDF"
}

fn Job.command(self, out: Str, dpi: Int = 50) -> Text { "{@arguments} -o {out} --dpi {dpi}" }

// Writes the hunt file, and returns what the job saves when nothing fails.
fn Job.whole_file(self, clues: Str = "Look up\n", dpi: Int = 50) -> List<u8> {
  write_file("hunt.txt", clues)
  expect run_command(@command("whole", dpi)).exit_code == 0
  read_file_bytes("whole") else panic("nothing was saved")
}

fn Job.unsynced(self) -> Text {
  "the new {@noun} is there, but may not be safely on the disk"
}

// Nothing is printed, so a hunt has no key.
fn io_failure(message: Str) -> CommandResult {
  CommandResult { exit_code: 3, stderr: "stereogram: {message}\n" }
}

test "a hunt that can't be read exits with 3, and leaves the old file" with scenarios {
  with_tool(() => {
    expect run_command("--hunt hunt.txt -o old.png")
      == io_failure("couldn't read the hunt: \"hunt.txt\": no such file or folder")
    expect read_file("old.png") == "an earlier page"
  })
}

test "a save to a folder that's missing exits with 3" with scenarios {
  with_tool(() => {
    job = each(Job.all)
    write_file("hunt.txt", "Look up\n")
    expect run_command(job.command("missing/file"))
      == io_failure("{job.unsaved}: \"missing/file\": no such file or folder")
  })
}

test "whatever fails, even after a flush, the file is the old one or the whole new one"
    with scenarios {
  with_tool(() => {
    // src/output.stet flushes at every 64 KB. A hunt's first comes partway through its second
    // sheet.
    (job, dpi, flushes) = each((Job.page, 50, 0), (Job.page, 100, 2), (Job.hunt, 50, 1))
    expect job.whole_file(two_clues, dpi).size / (64 * 1024) == flushes
    write_file("file", "the old file")
    check_all_or_nothing(job.command("file", dpi))
  })
}

fn file_count() -> Int { main_host().edit_disk(disk => disk.files.size) }

test "a disk that fills up at any flush, on any sheet, leaves only the old file" with scenarios {
  with_tool(() => {
    job = each(Job.all)
    size = job.whole_file(two_clues, dpi: 100).size
    free_kb = each([32, 96, 160, 224, 288, 350].filter(kb => kb * 1024 < size))
    write_file("file", "the old file")
    count_before = file_count()

    main_host().edit_disk(disk => { disk.free_bytes = free_kb * 1024 })
    expect run_command(job.command("file", dpi: 100))
      == io_failure("{job.unsaved}: \"file\": the disk is full")
    expect read_file("file") == "the old file" and file_count() == count_before
  })
}

test "a save that fails at its last sync says that the new file is there" with scenarios {
  with_tool(() => {
    job = each(Job.all)
    whole = job.whole_file(two_clues)
    write_file("file", "the old file")

    main_host().edit_disk(disk => { disk.syncs_before_failure = 1 })
    expect run_command(job.command("file"))
      == io_failure("{job.unsynced()}: \"file\": the system reported an error")
    expect read_file_bytes("file") == whole
  })
}

// Saves to a name or through a link, where there's an old file or none, with the faults that `run`
// adds. Whatever the user is then told has to be true of the file.
fn expect_truth_is_told(run: fn(Str) -> CommandResult) {
  job = each(Job.all)
  whole = job.whole_file()
  write_file("kept/other", "")
  main_host().run_function(() => file_details.make_symlink("kept/file", "link"))
  if each(true, false) { write_file("kept/file", "the old file") }

  before = read_file_bytes("kept/file")
  ended = run(job.command(each("kept/file", "link")))
  after = read_file_bytes("kept/file")
  if ended.stderr.contains("can't tell if the new {job.noun} is there") {
    expect ended.exit_code == 3 and ended.stdout == "" and (after == before or after == whole)
    return
  }

  is_replaced = ended.exit_code == 0
    or ended.stderr.contains(job.unsynced())
    or ended.stderr.contains("saved the PDF, but couldn't print the key")

  expect after == if is_replaced { whole } else { before }
  if ended.exit_code != 0 {
    expect ended.exit_code == 3 and ended.stdout == ""
    failures: List<Str> = ["couldn't check", "couldn't read", "couldn't save", "couldn't write"]
    expect failures.any(words => ended.stderr.contains(words)) != is_replaced
  }
}

// No job makes this many calls.
const most_file_calls = 64

test "whichever call the disk fails at, once or for good, the message is true" with scenarios {
  with_tool(() => expect_truth_is_told(command => {
    passed = each(0..=most_file_calls)
    repeats = each(0, 99)
    main_host().edit_disk(disk => { disk.failing_calls = [passed] + List.filled(repeats, 0) })
    ended = run_command(command)
    main_host().edit_disk(disk => { disk.failing_calls = [] })

    // A disk that recovers can always be asked what it has.
    if repeats == 0 { expect not ended.stderr.contains("can't tell") }

    // So no call was left out.
    if passed == most_file_calls { expect ended.exit_code == 0 }
    ended
  }))
}

test "if a call does its work but reports a failure, the message is true" with scenarios {
  with_tool(() => expect_truth_is_told(command => {
    simulate(only: [:error], () => run_command(command))
  }))
}

test "a save that fails early doesn't take another run's file for its own" with scenarios {
  with_tool(() => {
    job = each(Job.all)
    whole = job.whole_file()
    write_file("file", "the old file")
    operation = each(1..=most_file_calls)
    (ended, was_in_place) = sim.pause_at_file_operation(
      operation,
      1m,
      () => run_command(job.command("file")),
      _ => {
        is_in_place = read_file_bytes("file") == whole

        // Another seed makes another file of the same size.
        expect run_command("{job.command("file")} --seed 1").exit_code == 0
        main_host().edit_disk(disk => { disk.syncs_before_failure = 0 })
        is_in_place
      },
    )

    if operation == most_file_calls { expect was_in_place is none }
    expect (ended.exit_code == 0 or ended.stderr.contains(job.unsynced()))
      == (was_in_place == true or read_file_bytes("file") == whole)
  })
}

test "two hunts that are saved to one name at once leave one of them whole" with scenarios {
  with_tool(() => {
    write_file("a.txt", two_clues)
    write_file("b.txt", "Look up\n")
    check_concurrent("--hunt a.txt -o hunt.pdf --dpi 50", "--hunt b.txt -o hunt.pdf --dpi 50")
  })
}
