// These tests run the real main on a simulated machine.
import server/scenarios {
  CommandResult, check_all_or_nothing, main_host, read_file, read_file_bytes, run_command,
}
import shlex

fn with_tool(scene: fn()) {
  scenarios.run(main, autostart: false, files: [("old.png", "an earlier page")], scene)
}

fn picture(arguments: Str) -> List<u8> {
  expect run_command("{arguments} -o clue.png") == CommandResult {}
  read_file_bytes("clue.png") else panic("nothing was saved")
}

test "a clue becomes a PNG of the page's size" with scenarios {
  with_tool(() => {
    bytes = picture("'under the oak'")
    expect bytes[1..4] == "PNG".bytes and bytes.be32(16) == 1000 and bytes.be32(20) == 724
    expect picture("oak --dpi 50").be32(16) == 500
  })
}

test "the same clue and seed give the same file" with scenarios {
  with_tool(() => {
    expect picture("oak --dpi 50") == picture("oak --dpi 50 --seed 0")
    expect picture("oak --dpi 50") != picture("oak --dpi 50 --seed 18446744073709551615")
  })
}

table Refused | clue: Str        | message: Str {
  blank       | "' '"            | "the clue is blank"
  no_glyph    | "café"           | "the font has no é (U+00E9)"
  long_word   | "hippopotamuses" | "the word hippopotamuses is too long to be read on one line"
  long_clue   | "'mammoth mammoth mammoth mammoth mammoth mammoth mammoth mammoth'" | "the clue is too long to be read on one page"
}

test "a refused clue says why, and leaves the old file alone" with scenarios {
  with_tool(() => {
    for refused in Refused.all {
      expect run_command("{refused.clue} -o old.png")
        == CommandResult { exit_code: 1, stderr: "stereogram: {refused.message}\n" }
      expect read_file("old.png") == "an earlier page"
    }
  })
}

test "a clue in another encoding is refused for that" with scenarios {
  with_tool(() => {
    // This is it’s, as Windows-1252 has it. The font can draw that apostrophe.
    clue = system.decode_file_name(['i', 't', 0x92, 's'])
    expect run_command("'{clue}' -o old.png")
      == CommandResult { exit_code: 1, stderr: "stereogram: the clue isn't UTF-8 text\n" }
    expect read_file("old.png") == "an earlier page"
  })
}

// Each is part of a command line's bytes. `escape` is one of the private characters that stand in
// for stray bytes in an argument, but typed as itself.
type Typed = letter | byte(u8) | character(Char) | escape(u8)

fn Typed.bytes(self) -> List<u8> {
  match self {
    :letter => concat(["a"])
    :byte(byte) => [byte]
    :character(character) => concat(["{character}"])
    :escape(byte) => [0xf4, 0x8f, 0xba + byte / 64 % 2, 0x80 + byte % 64]
  }
}

test "whatever bytes a clue has, a refusal is true of them" (typed: List<Typed>) with scenarios {
  bytes = typed.flat_map(part => part.bytes())
  with_tool(() => {
    clue = system.decode_file_name(bytes)
    stderr = run_command(shlex.join(["--dpi", "50", "-o", "clue.png", "--", clue])).stderr
    expect stderr.contains("isn't UTF-8") == (bytes.utf8() is none)
    if stderr.cut_text(" (U+").1 is some(rest) {
      blamed = rest.trim_suffix(")\n").parse_digits(16)
      expect bytes.utf8_lossy().char_list().any(character => Int(character) == blamed)
    }
  })
}

test "a wrong command line exits with 2" with scenarios {
  with_tool(() => {
    for arguments in [
      "oak",
      "-o x",
      "oak -o x --dpi 49",
      "oak -o x --dpi 1201",
      "oak -o x --seed -1",
    ] {
      expect run_command(arguments).exit_code == 2
    }

    expect read_file("x") is none
  })
}

test "a picture that can't be written exits with 3" with scenarios {
  with_tool(() => {
    expect run_command("oak -o nowhere/x.png") == CommandResult {
      exit_code: 3,
      stderr: "stereogram: couldn't write the picture: \"nowhere/x.png\": no such file or folder\n",
    }
  })
}

test "whatever fails, the file is the old page or the whole new one" with scenarios {
  with_tool(() => check_all_or_nothing("oak --dpi 50 -o old.png"))
}

test "so it is if the failure comes after some of the page was written" with scenarios {
  with_tool(() => {
    // src/output.stet flushes at every 64 KB.
    expect picture("oak").size > 2 * 64 * 1024
    check_all_or_nothing("oak -o old.png")
  })
}

test "a disk that fills up at any flush leaves only the old page" with scenarios {
  with_tool(() => {
    free_kb = each(32, 96, 160)
    main_host().edit_disk(disk => { disk.free_bytes = free_kb * 1024 })
    expect run_command("oak -o old.png") == CommandResult {
      exit_code: 3,
      stderr: "stereogram: couldn't write the picture: \"old.png\": the disk is full\n",
    }

    expect read_file("old.png") == "an earlier page"
    main_host().edit_disk(disk => { expect disk.files.size == 1 })
  })
}
