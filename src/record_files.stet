// Reads the record's file, and saves it. That's the only file that the program writes.
import cli
import file_changes { Snapshot }
import file_details
import io
import ./failures { not_saved, unreadable }
import ./inputs
import ./record { Record }
import ./settlements { Settlement }

// The record, and its file as this run found it.
pub type RecordFile { pub readonly file: cli.File, seen: Snapshot, pub readonly recorded: Record }
  claim @seen.bytes is some(bytes) and bytes == @recorded.text.bytes

pub fn read(file: cli.File) -> RecordFile {
  seen = file_changes.snapshot(file.path()) catch e { fail unreadable(e) }
  bytes = seen.bytes else fail unreadable(io.error(file.path(), :missing))
  text = bytes.utf8() else fail unreadable(io.error(file.path(), :not_utf8))
  recorded = inputs.parse_file(file, text, record.read)
  RecordFile { file, seen, recorded }
}

// Returns false, and saves nothing, if the file has changed since it was read.
pub fn RecordFile.save(self, released: [Settlement]) -> Bool {
  claim if succeeds and result {
    last Record.text_with(base, added) returned text
      and identical(base, @recorded)
      and identical(added, released)
      and last Snapshot.replace_if_unchanged(_, _, written) returned _
      and written == text.bytes
  }

  (path, contents) = (@file.path(), @recorded.text_with(released))
  details = file_details.metadata(path, follow: true) catch e { fail not_saved(e.unquoted()) }
  if details is some(found) and found.links > 1 {
    fail not_saved("{@file} has several hard links, and a save would leave the others out of date")
  }

  @seen.replace_if_unchanged(path, contents) catch e {
    if e.reason is :changed { return false }

    // A disk can fail after the new file is in place, and then no later run would list these lots.
    note = if @may_have_grown() {
      ". Check its last rows for lots that weren't printed"
    } else {
      ""
    }

    fail not_saved("{e.unquoted()}{note}")
  }

  true
}

fn RecordFile.may_have_grown(self) -> Bool {
  now = io.stat(@file.path()) catch _ { return true }
  now is some(found) and found.size > @recorded.text.size
}
