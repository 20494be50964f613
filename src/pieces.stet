// Cuts a long input into *pieces* of whole lines, so that all cores can work on it. Each core goes
// through its piece in *batches*, which are whole lines too.
import cores
import io

// A file's piece is read by the core that works on it. A pipe's has to be read in turn.
pub type Piece = span(start: Size, end: Size) | held(List<u8>)

// `file` is none for standard input, unless that's redirected from a file.
pub type Input { file: io.File? }

pub fn Input.open(path: Path?) -> Input {
  Input { file: if path is some(named) { io.open(named) } else { io.open_stdin() } }
}

// Neither is opened, so a pipe's writer isn't disturbed. `none` is standard input.
pub fn are_one_pipe(first: Path?, second: Path?) -> Bool {
  pipe_at(first) is some(a) and pipe_at(second) is some(b) and a.is_same_file(b)
}

// A name that can't be looked up is left for `Input.open` to report in its turn.
fn pipe_at(path: Path?) -> io.Stat? {
  stat = try (io.stat(path else "/dev/stdin") catch _ { none })
  if stat.kind is :pipe { stat } else { none }
}

// Returns none for a pipe or a terminal, which can be read only once.
pub fn Input.stat(self) -> io.Stat? {
  stat = (try @file).stat()
  if stat.kind is :file { stat } else { none }
}

// Lets `use` read from the start. It fails if the file changes meanwhile, since any result or
// complaint could then be about a mixture of two files.
pub fn Input.read<R: Owned, E>(self, use: fn(take io.Reader) -> R fails E | io.Error) -> R {
  before = @stat()
  outcome = use(if @file is some(file) { file.reader() } else { io.stdin() }) catch e {
    @fail_if_changed(before)
    fail e
  }

  @fail_if_changed(before)
  outcome
}

fn Input.fail_if_changed(self, before: io.Stat?) {
  if @file is some(file) and before is some(then) {
    now = file.stat()
    if now.size != then.size or now.modified != then.modified { fail file.error(:changed) }
  }
}

// A span this long takes far more time to work on than to hand out.
pub const long_span = 2 * 1024 * 1024

// This suits work whose results are as large as its input.
pub const short_span = 250 * 1024

// Runs `work` on each piece that the reader has left, and passes the results to `add` in order.
pub inline fn Input.fold<S: Owned, R: Copy + Owned, E: Copy>(
  self,
  take reader: io.Reader,
  span_size: Size,
  take initial: S,
  work: concurrent fn(take Piece) -> R fails E | io.Error,
  add: concurrent fn(edit S, take R) fails E | io.Error,
) -> S {
  cores.fold_stream(
    reader,
    (edit rest) => @next_piece(edit rest, span_size),
    :in_order,
    initial,
    work,
    add,
  ).0
}

// This much text stays in a core's own cache between being read and being used.
const buffer_size = 128 * 1024

// This much stays in its fastest cache, along with what's made from it.
const batch_size = 16 * 1024

fn Input.next_piece(self, edit reader: io.Reader, span_size: Size) -> Piece? {
  start = reader.position()
  if @file is some(file) and reader.size() is some(size) and start + span_size < size {
    var last_line = file.reader(at: start + span_size, max_bytes: size - start - span_size)
    _ = last_line.read_until('\n')
    if not reader.seek(last_line.position()) { fail file.error(:busy) }
    return :span(start, last_line.position())
  }

  var wanted = buffer_size
  while reader.fill(wanted) >= wanted and not reader.buffered().has('\n') { wanted *= 2 }
  text = reader.buffered()
  if text.is_empty() { return none }
  lines = copy if text.size < wanted { text } else { whole_lines(text) }
  reader.skip(lines.size)
  :held(lines)
}

fn whole_lines(text: [u8]) -> [u8] { text[..(text.find_last('\n') else -1) + 1] }

pub fn Input.each_batch<E>(self, piece: Piece, handle: fn([u8]) fails E) {
  match piece {
    :held(text) => split_batches(text, handle)
    :span(start, end) => {
      file = @file else panic("only a file has spans")
      each_buffer(file, start, end, text => split_batches(text, handle))
    }
  }
}

fn each_buffer<E>(file: io.File, start: Size, end: Size, handle: fn([u8]) fails E) {
  var buffer = List.filled(buffer_size, u8(0)), at = start
  while at < end {
    size = min(buffer.size, end - at)
    if file.read_at(at, edit buffer[..size]) < size { fail file.error(:busy) }  // It has shrunk.
    used = if at + size == end { size } else { whole_lines(buffer).size }
    if used == 0 { buffer.grow_by(size, 0) }
    handle(buffer[..used])
    at += used
  }
}

fn split_batches<E>(text: [u8], handle: fn([u8]) fails E) {
  var rest = text
  while rest.size > batch_size and rest[batch_size..].find('\n') is some(more) {
    handle(rest[..batch_size + more + 1])
    rest = rest[batch_size + more + 1..]
  }

  if not rest.is_empty() { handle(rest) }
}
