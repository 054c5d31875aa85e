// Saves or prints a picture as `io.save_or_print` does, but with a quarter of its buffer.
import file_changes
import file_details
import io
import system { Stdin }

// Smaller writes cost more calls, and larger ones more memory. The disk's cache takes them fastest
// if they start on its pages, so each is exactly this long.
const write_size = 64 * 1024

// Prints if `out` is none. A file is replaced whole or not at all, and is synced.
pub fn save_or_print(out: Path?, fill: fn(fn([u8]) fails io.Error) fails io.Error) fails io.Error {
  if out is some(path) and is_file_or_new(path) {
    file_changes.save_by_writer(path, f: (edit file) => fill(bytes => add(edit file, bytes)))
  } else {
    io.save_or_print(out, fill)
  }
}

// These are other names for `-`, wherever that leads.
pub fn means_standard_output(out: Path) -> Bool {
  out.display() is "/dev/stdout" | "/dev/fd/1" | "/proc/self/fd/1" | "/proc/thread-self/fd/1"
}

// Whether what's saved to `out` would meet what's printed. Nothing meets in /dev/null.
pub fn shares_standard_output(out: Path) -> Bool fails io.Error {
  if io.is_same_file(out, "/dev/stdout") { return not io.is_same_file(out, "/dev/null") }

  // This stands for the user's terminal, but is a file of its own.
  Terminal.is_terminal(:output) and io.is_same_file(out, "/dev/tty")
}

// Whether `out` is the input under any name. That's standard input if `input` is none.
pub fn would_replace(out: Path, input: Path?) -> Bool fails io.Error {
  if input is some(path) { return io.is_same_file(path, out) }

  :ok(redirected) = Stdin.stat_file() else return false
  io.stat(out) is some(found) and found.is_same_file(redirected)
}

// Links, pipes, devices and descriptors are left to `io.save_or_print`. So is a path that can't be
// looked at, which it will report.
fn is_file_or_new(path: Path) -> Bool {
  if path.display().starts_with("/dev/fd/") { return false }

  found = file_details.metadata(path, false) catch _ { return false }
  found is none or found?.kind == :file
}

fn add(edit file: file_changes.Writer, bytes: [u8]) fails io.Error {
  room = write_size - file.position() % write_size
  if bytes.size < room {
    file.add(bytes)
  } else {
    file.add(bytes[..room])
    file.flush()
    file.add(bytes[room..])
  }
}
