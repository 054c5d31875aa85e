import cli
import io
import system
import ./geometry { Dpi }
import ./output
import ./page { Page }
import ./png_writer

// Hides a short clue in a random-dot stereogram, and saves it as a PNG. Print that sideways on A4
// or Letter paper, at its actual size.
data Options {
  clue: Text,           // the words to hide, in quotes
  out: cli.FileOrDash,  // where to save the picture
  seed: u64 = 0,        // chooses the speckles
  dpi: Dpi = 100,       // speckles to the inch
}

Options is cli.Cli { clue as "CLUE", out as "-o --out FILE" }

const exit_clue_refused = 1
const exit_not_written = 3

fn main() -> u8 {
  options = cli.read<Options>("stereogram") catch e { return cli.report(e) }

  // An argument has a private character in place of each byte that isn't UTF-8.
  clue = system.raw_name_bytes(options.clue).into_text()
    else return io.report(exit_clue_refused, "stereogram: the clue isn't UTF-8 text")

  var sheet = Page.new(clue, options.seed, options.dpi) catch refusal {
    return io.report(exit_clue_refused, "stereogram: {system.unquoted_line(refusal.text())}")
  }

  format = sheet.format
  output.save_or_print(options.out.path(), add => {
    png_writer.write(format, (y, edit packed) => sheet.draw_row(y, edit packed), add)
  }) catch e {
    return io.report(exit_not_written, "stereogram: couldn't write the picture: {e}")
  }

  0
}
