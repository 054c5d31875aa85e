import cli
import io
import system
import ./clashes { Clash }
import ./geometry { Dpi }
import ./hunt { Hunt }
import ./output
import ./page { Page }
import ./pdf_writer { Document, Paper }
import ./png_writer

// Hides a short clue in a random-dot stereogram, and saves it as a PNG. Print that sideways on A4
// or Letter paper, at its actual size. With --hunt, it saves a PDF with a numbered sheet for each
// clue in a file, and prints the planner's key.
data Options {
  clue: Text?,            // the words to hide, in quotes
  hunt: cli.FileOrDash?,  // a file of clues, with blank lines between them, in place of CLUE
  out: cli.FileOrDash,    // where to save the picture, or the hunt's PDF
  paper: Paper?,          // the size of a hunt's sheets, which is a4 by default
  hints: Bool,            // show how each word starts, under a hunt's pictures and in its key
  seed: u64 = 0,          // chooses the speckles
  dpi: Dpi = 100,         // speckles to the inch
}

Options is cli.Cli {
  clue as "CLUE", hunt as "--hunt FILE", out as "-o --out FILE", paper as "--paper"
}

const exit_refused = 1
const exit_io_failed = 3

// The words that messages use for each kind of file.
table Product | noun: LogLine | verb: LogLine {
  picture     | "picture"     | "write"
  pdf         | "PDF"         | "save"
}

fn main() -> u8 {
  options = cli.read<Options>("stereogram") catch e { return cli.report(e) }
  if options.hunt is some(file) {
    if options.clue is not none { return misused("--hunt can't be given with a CLUE") }
    return make_hunt(file.path(), options)
  }

  if options.paper is not none { return misused("--paper is only for --hunt") }
  if options.hints { return misused("--hints is only for --hunt") }
  clue = options.clue else return misused("a CLUE or --hunt is needed")
  out = options.out.path()
  if out is some(path) and path.display().lower_ascii().ends_with(".pdf") {
    return misused("a single clue makes a PNG, so an --out that ends in .pdf needs --hunt")
  }

  make_page(clue, out, options.seed, options.dpi)
}

fn make_page(argument: Str, out: Path?, seed: u64, dpi: Dpi) -> u8 {
  // An argument has a private character in place of each byte that isn't UTF-8.
  clue = system.raw_name_bytes(argument).into_text()
    else return io.report(exit_refused, "stereogram: the clue isn't UTF-8 text")

  var sheet = Page.new(clue, seed, dpi) catch refusal {
    return io.report(exit_refused, "stereogram: {system.unquoted_line(refusal.text())}")
  }

  format = sheet.format
  output.save_or_print(out, add => {
    png_writer.write(format, (y, edit packed) => sheet.draw_row(y, edit packed), add)
  }) catch failure {
    return report_failed_save(:picture, failure)
  }

  0
}

// Reads standard input if `file` is none.
fn make_hunt(file: Path?, options: Options) -> u8 {
  claim before output.save_or_print(saved, _) {
    saved is some(out)
      and clashes.is_input(out, file) returned false
      and clashes.leads_to_standard_output(out) returned false
      and hunt.parse returned _
  }

  claim before io.write_stdout(_) { output.save_or_print returned _ }
  claim (result == 0) == (io.write_stdout returned _)

  out = clashes.check(options.out.path(), file) catch clash { return report_clash(clash) }
  contents = io.reader_or_stdin(file).read_all() catch e {
    return io_failed("couldn't read the hunt: {e}")
  }

  clues = hunt.parse(contents, options.hints) catch refusal { return report_problems(refusal) }
  output.save_or_print(out, add => write_pdf(clues, options, add)) catch failure {
    return report_failed_save(:pdf, failure)
  }

  io.write_stdout(hunt.key(clues)) catch e {
    return io_failed("saved the PDF, but couldn't print the key: {e}")
  }

  0
}

// Only one page is in memory at a time.
fn write_pdf(clues: Hunt, options: Options, add: fn([u8]) fails io.Error) {
  var document = Document.start(options.paper else :a4, add)
  for clue in clues {
    var sheet = Page.new(clue.text, options.seed, options.dpi) catch _ {
      panic("a hunt's clues can all be drawn")
    }

    format = sheet.format
    document.add_sheet(format, clue.hint, (y, edit packed) => sheet.draw_row(y, edit packed), add)
  }

  document.finish(add)
}

fn misused(message: LogLine) -> u8 { cli.report(cli.invalid("stereogram", message)) }

fn io_failed(message: LogLine) -> u8 { io.report(exit_io_failed, "stereogram: {message}") }

fn report_failed_save(product: Product, failure: output.Failure) -> u8 {
  summary: LogLine = match failure.outcome {
    :unsaved => "couldn't {product.verb} the {product.noun}"
    :unsynced => "the new {product.noun} is there, but may not be safely on the disk"
    :unsure => "can't tell if the new {product.noun} is there"
  }

  io_failed("{summary}: {failure.cause}")
}

fn report_clash(clash: Clash) -> u8 {
  match clash {
    :with_key => misused("a hunt's PDF can't go to standard output, since its key does")
    :with_hunt_file => misused("--out is the hunt file itself")
    :maybe_with_key(cause) => report_failed_save(:pdf, output.Failure { outcome: :unsaved, cause })
    :maybe_with_hunt_file(cause) => io_failed("couldn't check the hunt's files: {cause}")
  }
}

fn report_problems(refusal: hunt.Refusal) -> u8 {
  for problem in refusal.problems {
    Log.line("stereogram: {system.unquoted_line(problem.text())}")
  }

  exit_refused
}
