// Reads a script a line at a time, from a file or from standard input. All that goes wrong here
// fails with a BadScript.
import io
import ./script { Statement }

pub data BadScript { message: Text }

// An ordinary file is either named as the script, or is standard input.
type Source = named_file(Size) | redirected_file(Size) | stream

pub unique type Input {
  reader: io.Reader,
  source: Source,
  lines_read: Int = 0,
  pub readonly has_line: Bool,  // A whole line has arrived, so reading it won't wait.
}

pub type Line { number: Int, bytes: List<u8>, is_unfinished: Bool }

// With no path, this opens standard input.
pub fn Input.open(path: Path?) -> Input {
  open_and_buffer(path) catch e { fail BadScript { message: "{e}" } }
}

// An ordinary file is read whole, since it may be overwritten while the run goes on. This fails if
// that happens as it's read.
fn open_and_buffer(path: Path?) -> Input {
  name = path else "/dev/stdin"
  before = stat_if_possible(name)
  var reader = io.reader_or_stdin(path)
  source = source_of(reader, before, is_named: path is not none)
  if source is :named_file(size) | :redirected_file(size) {
    _ = reader.fill(size + 1)  // Asking for more finds the end, so the file is never read again.
    if stat_if_possible(name) != before { fail io.Error { path: reader.name, reason: :changed } }
  }

  has_line = reader.buffered().has('\n')
  Input { reader, source, has_line }
}

fn source_of(reader: io.Reader, stat: io.Stat?, is_named: Bool) -> Source {
  if reader.size() is some(size) {
    return if is_named { :named_file(size) } else { :redirected_file(size) }
  }

  // A Reader takes standard input for a pipe if it's partly read, or open for writing too.
  if stat is some(found) and found.kind is :file { :redirected_file(found.size) } else { :stream }
}

// Input can be readable without this. If it isn't, opening or reading it says why.
fn stat_if_possible(name: Path) -> io.Stat? {
  io.stat(name) catch _ { none }
}

// How many bytes have been read as lines.
pub fn Input.position(self) -> Int { @reader.position() }

// Returns none at the end of the script.
pub fn Input.read_line(edit self) -> Line? {
  (has_newline, bytes) = (@has_line or @wait_for_newline(), @reader.read_line()) catch e {
    fail BadScript { message: "{e}" }
  }

  // Editors often leave a file's last newline out. Anywhere else, the writer may have died.
  is_unfinished = not has_newline and @source is not :named_file(_)
  @lines_read += 1
  @has_line = @reader.buffered().has('\n')
  Line { number: @lines_read, bytes: try bytes, is_unfinished }
}

// Returns false if the input ends first.
fn Input.wait_for_newline(edit self) -> Bool {
  var searched = 0
  while not @reader.buffered()[searched..].has('\n') {
    searched = @reader.buffered().size
    if @reader.fill(searched + 1) == searched { return false }
  }

  true
}

// Returns none for a blank line or a comment.
pub fn Line.parse(self) -> Statement? {
  script.parse(@bytes, @is_unfinished) catch e {
    fail BadScript { message: "line {@number}: {e.message}" }
  }
}
