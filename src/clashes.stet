// Decides whether a hunt's PDF may go to OUT. It mustn't replace the hunt file, or go to standard
// output, where the key is printed.
import io
import system { Stdin }

// In the last two, the disk wouldn't say whether there's a clash.
pub type Clash =
  | with_key
  | with_hunt_file
  | maybe_with_key(io.Error)
  | maybe_with_hunt_file(io.Error)

// Returns the path to save to. A path that's none was given as `-`, for a standard stream.
pub fn check(out: Path?, hunt_file: Path?) -> Path fails Clash {
  path = out else fail :with_key
  if is_alias_for_dash(path) { fail :with_key }

  replaces_clues = is_input(path, hunt_file) catch cause { fail :maybe_with_hunt_file(cause) }
  if replaces_clues { fail :with_hunt_file }

  meets_key = leads_to_standard_output(path) catch cause { fail :maybe_with_key(cause) }
  if meets_key { fail :with_key }
  path
}

// This goes by spelling alone. These names are refused just as `-` is, even where
// `leads_to_standard_output` would allow them because standard output is /dev/null.
fn is_alias_for_dash(out: Path) -> Bool {
  out.display() is "/dev/stdout" | "/dev/fd/1" | "/proc/self/fd/1" | "/proc/thread-self/fd/1"
}

// This asks the system, so it finds what no spelling shows, such as a link or `-o f > f`. /dev/null
// doesn't count, since the PDF and the key can't meet there.
fn leads_to_standard_output(out: Path) -> Bool fails io.Error {
  if io.is_same_file(out, "/dev/stdout") { return not io.is_same_file(out, "/dev/null") }

  // This stands for the user's terminal, but is a file of its own.
  Terminal.is_terminal(:output) and io.is_same_file(out, "/dev/tty")
}

// Whether `out` is the input under any name. That's standard input if `input` is none.
fn is_input(out: Path, input: Path?) -> Bool fails io.Error {
  if input is some(path) { return io.is_same_file(path, out) }

  :ok(redirected) = Stdin.stat_file() else return false
  io.stat(out) is some(found) and found.is_same_file(redirected)
}
