// Saves or prints a picture as `io.save_or_print` does, but with a quarter of its buffer.
import file_changes
import file_details
import io

// Smaller writes cost more calls, and larger ones more memory. The disk's cache takes them fastest
// if they start on its pages, so each is exactly this long.
const write_size = 64 * 1024

// Prints if `out` is none. A file is replaced whole or not at all, and is synced.
pub fn save_or_print(out: Path?, fill: fn(fn([u8]) fails io.Error) fails io.Error) fails io.Error {
  if out is some(path) and is_file_or_new(path) {
    file_changes.save_by_writer(path, f: (edit file) => fill(bytes => add(edit file, bytes)))
  } else {
    io.save_or_print(out, fill)
  }
}

// Links, pipes, devices and descriptors are left to `io.save_or_print`. So is a path that can't be
// looked at, which it will report.
fn is_file_or_new(path: Path) -> Bool {
  if path.display().starts_with("/dev/fd/") { return false }

  found = file_details.metadata(path, false) catch _ { return false }
  found is none or found?.kind == :file
}

fn add(edit file: file_changes.Writer, bytes: [u8]) fails io.Error {
  room = write_size - file.position() % write_size
  if bytes.size < room {
    file.add(bytes)
  } else {
    file.add(bytes[..room])
    file.flush()
    file.add(bytes[room..])
  }
}
