// Saves or prints a PNG or a PDF. Unlike `io.save_or_print`, it says whether a save that failed has
// left the new file in place, and it needs only a quarter of the buffer.
import file_changes
import file_details
import io

// Smaller writes cost more calls, and larger ones more memory. The disk's cache takes them fastest
// if they start on its pages, so each is exactly this long.
const write_size = 64 * 1024

pub data Failure { outcome: Outcome, cause: io.Error }

pub type Outcome =
  | unsaved   // any old file hasn't been replaced
  | unsynced  // the whole new file is in place, but a power cut could still lose it
  | unsure    // the disk wouldn't say which file it has

// How far a save has got. A call can fail after its work is done, as when closing the file fails,
// so the two stages in the middle hold what's needed to recognise the new file.
type Progress = writing | renaming(old_file: io.Stat?) | closing(new_size: Int) | renamed

// Prints if `out` is none. A file is replaced whole or not at all, and is synced.
pub fn save_or_print(out: Path?, fill: fn(fn([u8]) fails io.Error) fails io.Error) fails Failure {
  path = out else {
    return io.with_stdout(fill) catch cause { fail Failure { outcome: :unsaved, cause } }
  }

  target = file_to_replace(path)
  var progress = Progress.writing
  {
    match target {
      some(file) => replace_file(file, edit progress, fill)
      none => write_directly(path, edit progress, fill)
    }
  } catch cause {
    fail Failure { outcome: outcome_of_failure(target else path, progress), cause }
  }
}

fn outcome_of_failure(path: Path, progress: Progress) -> Outcome {
  is_in_place = {
    match progress {
      :writing => false
      :renaming(old_file) => io.stat(path) != old_file
      :closing(new_size) => io.stat(path)?.size == new_size
      :renamed => true
    }
  } catch _ {
    return :unsure
  }

  if is_in_place { :unsynced } else { :unsaved }
}

// A durable save would make the same two syncs, but wouldn't say which of them had failed.
fn replace_file(
  path: Path,
  edit progress: Progress,
  fill: fn(fn([u8]) fails io.Error) fails io.Error,
) fails io.Error {
  file_changes.save_by_writer(path, durable: false, f: (edit file) => {
    fill(bytes => write_aligned(edit file, bytes))
    file.sync()
    progress = :renaming(io.stat(path))
  })

  progress = :renamed
  io.sync_parent(path)
}

// A descriptor's file starts empty, and is synced and closed once it has every byte.
fn write_directly(
  path: Path,
  edit progress: Progress,
  fill: fn(fn([u8]) fails io.Error) fails io.Error,
) fails io.Error {
  io.save_or_print(path, add => {
    var size = 0
    fill(bytes => {
      add(bytes)
      size += bytes.size
    })

    progress = :closing(size)
  })
}

// Returns the file that `path` names or links to, which needn't exist. Pipes, devices and
// descriptors are left to `io.save_or_print`. So is a path that can't be looked at, which it will
// report.
fn file_to_replace(path: Path) -> Path? {
  if path.display().starts_with("/dev/fd/") { return none }

  target = file_details.resolve_link(path) catch _ { return none }
  found = file_details.metadata(target, false) catch _ { return none }
  if found is none or found?.kind == :file { target } else { none }
}

// Flushes whenever the file reaches a multiple of `write_size`.
fn write_aligned(edit file: file_changes.Writer, bytes: [u8]) fails io.Error {
  room = write_size - file.position() % write_size
  if bytes.size < room {
    file.add(bytes)
  } else {
    file.add(bytes[..room])
    file.flush()
    file.add(bytes[room..])
  }
}
