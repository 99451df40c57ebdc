// Reads a log file as it grows.
//
// A log is known by what it holds and not by its inode, since a program such as rsync delivers one
// by replacing the file with a longer copy. Reading that from the top would count its probes twice.
import io
import streams { LineReader }
import ./history { History }

// No valid entry comes near this.
const max_line_bytes = 4096

// Reading this much takes a few milliseconds, so keys still work while a long log is read.
const chunk_bytes = 1 << 20

// If the file still has this much of what was read last, in the same place, it's the same log.
const overlap_bytes = 4096

// `replaced` holds the history of the log that was there before.
pub type Change = unchanged | grew | replaced(History)

pub type Follower {
  pub readonly bytes_read: Int = 0,
  pub readonly file_size: Int = 0,
  overlap: List<u8> = [],
  lines: LineReader = LineReader.new(max_line_bytes),
}

pub fn Follower.new() -> Follower { Follower {} }

pub fn Follower.is_behind(self) -> Bool { @bytes_read < @file_size }

// Adds the file's next whole lines to the history. If the file holds another log now, the history
// is emptied, and the next call reads from the top.
pub fn Follower.poll(edit self, path: Path, edit history: History) -> Change {
  file = io.open(path)
  stat = file.stat()
  if stat.kind is :folder { fail file.error(:is_folder) }
  if stat.kind is not :file { fail file.error(:not_file) }

  unread = (stat.size - @bytes_read).clamp(0, chunk_bytes)
  found = file.read_exact(@bytes_read - @overlap.size, @overlap.size + unread)
  if found is some(bytes) and bytes.strip_prefix(@overlap) is some(fresh) {
    @add_lines(fresh, edit history)
    @overlap = bytes.last_items(overlap_bytes).list()
    @bytes_read += fresh.size
    @file_size = stat.size
    return if fresh.is_empty() { :unchanged } else { :grew }
  }

  self = Follower { file_size: stat.size }
  :replaced(replace(edit history, History.new()))
}

fn Follower.add_lines(edit self, take bytes: List<u8>, edit history: History) {
  loop {
    has_line = @lines.next_from_buffer(edit bytes, ended: false) catch _ {
      history.skip_line(:too_long)
      continue
    }

    if not has_line { return }
    history.add_line(@lines.line())
  }
}
