// Converts CSV to a log, on all cores.
//
// Threads read chunks of the file side by side, each supposing that its chunk begins a row. The
// chunks are added in order, and one is read again, line by line, if that turns out to be wrong or
// it has an error. So the log and any error are just what one thread would give.
import cores
import io
import ./csv_input { fill_line, max_row_size }
import ./drafts
import ./event { Length }
import ./importer { Importer, first_lines }
import ./log_writer { Growing }

const default_chunk_size = 1 << 20
const usual_line_size = 256

// With no `length`, the event ends at its last heartbeat.
pub fn convert(csv: Path, log: Path, length: Length?, chunk_size: Size = default_chunk_size) {
  require chunk_size > 0

  file = io.open(csv)
  is_saved = drafts.save(log, draft => {
    var output = drafts.syncing(draft, () => read(file, length, chunk_size, draft))
    numbers = output.importer.sort_regions()
    growing = output.growing else panic("there were rows")
    growing.finish(draft, output.importer.event(), numbers)
  })

  // Without a draft it's all held in memory, and an ordinary save does it or says why it can't.
  if not is_saved {
    var output = read(file, length, chunk_size, none)
    _ = output.importer.sort_regions()
    log_writer.save_encoded(log, output.importer.event(), output.importer.encoded)
  }
}

type Output { importer: Importer, growing: Growing? = none }

// Moves the importer's heartbeats to the draft, if there is one.
fn Output.flush(edit self, draft: read io.File?) {
  if not @importer.has_rows() { return }
  if @growing is none {
    // Usually every region has been seen by now, and then nothing has to be numbered again.
    _ = @importer.sort_regions()
    @growing = Growing.new(@importer.event())
  }

  if draft is some(file) and edit @growing is some(growing) {
    growing.add(file, @importer.encoded)
    @importer.encoded.clear()
  }
}

fn read(file: io.File, length: Length?, chunk_size: Size, draft: read io.File?) -> Output {
  csv_input.unless_changed(file, () => read_rows(file, length, chunk_size, draft))
}

fn read_rows(file: io.File, length: Length?, chunk_size: Size, draft: read io.File?) -> Output {
  var input = file.reader(), output = Output { importer: Importer.new(length) }

  // The start of a file is read in order, to learn the columns and regions. So is all of a pipe.
  while not (output.importer.has_rows() and input.size() is not none) and fill_line(edit input) {
    lines = first_lines(input.buffered(), chunk_size)
    output.importer.add_lines(lines)
    input.skip(lines.size)
    output.flush(draft)
  }

  if input.size() is some(size) and input.position() < size {
    rest = Rest { file, start: input.position(), end: size, chunk_size }
    output = add_chunks(output, rest, draft)
  }

  output.importer.finish()
  output
}

// The part of a file that's still to be read. It starts just after a newline.
type Rest { file: read io.File, start: Size, end: Size, chunk_size: Size }
  where start > 0 and chunk_size > 0

fn add_chunks(take first: Output, rest: Rest, draft: read io.File?) -> Output {
  template = first.importer.template()
  starts = List.filled_by(
    (rest.end - rest.start).ceil_div(rest.chunk_size),
    i => rest.start + i * rest.chunk_size,
  )
  cores.fold(
    starts,
    :in_order,
    first,
    start => (start, rest.with_lines(start, text => template.read(text))),
    (edit output, take result) => {
      (start, found) = take result
      if not (take found is some(chunk) and output.importer.add_chunk(chunk)) {
        rest.with_lines(start, text => output.importer.add_lines(text))
      }

      output.flush(draft)
    },
  )
}

// Passes `f` the lines that begin in the chunk at `start`, to the end of the last of them, or until
// that one is known to be too long.
fn Rest.with_lines<R: Owned, E>(self, start: Size, f: fn([u8]) -> R fails E) -> R {
  // A line begins after each newline, so this reads from the byte before.
  size = min(@chunk_size, @end - start)
  var text = @read(start - 1, size + usual_line_size)
  first = text[..size].find('\n') else return f([])

  var last = size + text[size..].find_or_end('\n')
  while last == text.size and last - size <= max_row_size and start - 1 + text.size < @end {
    text.append(@read(start - 1 + text.size, text.size))
    last += text[last..].find_or_end('\n')
  }

  f(text.first_items(last + 1)[first + 1..])
}

fn Rest.read(self, at: Size, most: Size) -> List<u8> {
  @file.read_exact(at, min(most, @end - at)) else fail @file.error(:changed)
}
