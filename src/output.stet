// Saves or prints a picture as `io.save_or_print` does, but with a quarter of its buffer.
import file_changes
import file_details
import io

// Smaller writes cost more calls, and larger ones more memory. The disk's cache takes them fastest
// if they start on its pages, so each is exactly this long.
const write_size = 64 * 1024

// A save failed when the whole new file was already in place, so a power cut could still lose it.
pub data Unsynced { cause: io.Error }

// A save failed at its very end, and then the disk wouldn't say which file it has.
pub data Unsure { cause: io.Error }

// Prints if `out` is none. A file is replaced whole or not at all, and is synced. After an
// `io.Error`, it hasn't been replaced.
pub fn save_or_print(out: Path?, fill: fn(fn([u8]) fails io.Error) fails io.Error)
    fails io.Error | Unsynced | Unsure {
  path = out else return io.with_stdout(fill)
  match file_to_replace(path) {
    some(target) => replace_file(target, fill)
    none => write_directly(path, fill)
  }
}

// A durable save would make the same two syncs, but wouldn't say which of them had failed.
fn replace_file(path: Path, fill: fn(fn([u8]) fails io.Error) fails io.Error)
    fails io.Error | Unsynced | Unsure {
  var is_ready = false, before: io.Stat? = none
  file_changes.save_by_writer(path, durable: false, f: (edit file) => {
    fill(bytes => add(edit file, bytes))
    file.sync()
    before = io.stat(path)
    is_ready = true
  }) catch cause {
    // The rename may have been made even so, as when closing the file then fails.
    if is_ready and look_after_failure(path, cause) != before { fail Unsynced { cause } }
    fail cause
  }

  io.sync_parent(path) catch cause { fail Unsynced { cause } }
}

fn write_directly(path: Path, fill: fn(fn([u8]) fails io.Error) fails io.Error)
    fails io.Error | Unsynced | Unsure {
  var size = 0, is_filled = false
  io.save_or_print(path, write => {
    fill(bytes => {
      write(bytes)
      size += bytes.size
    })

    is_filled = true
  }) catch cause {
    // A descriptor's file starts empty, and is synced once it has every byte.
    if is_filled and look_after_failure(path, cause)?.size == size { fail Unsynced { cause } }
    fail cause
  }
}

fn look_after_failure(path: Path, cause: io.Error) -> io.Stat? fails Unsure {
  io.stat(path) catch _ { fail Unsure { cause } }
}

// Returns the file that `path` names or links to, which needn't exist. Pipes, devices and
// descriptors are left to `io.save_or_print`. So is a path that can't be looked at, which it will
// report.
fn file_to_replace(path: Path) -> Path? {
  if path.display().starts_with("/dev/fd/") { return none }

  target = file_details.resolve_link(path) catch _ { return none }
  found = file_details.metadata(target, false) catch _ { return none }
  if found is none or found?.kind == :file { target } else { none }
}

fn add(edit file: file_changes.Writer, bytes: [u8]) fails io.Error {
  room = write_size - file.position() % write_size
  if bytes.size < room {
    file.add(bytes)
  } else {
    file.add(bytes[..room])
    file.flush()
    file.add(bytes[room..])
  }
}
