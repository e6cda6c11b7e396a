// Converts CSV to a log, on all cores.
//
// Threads read chunks of the file side by side, each supposing that its chunk begins a row. The
// chunks are added in order, and one is read again, line by line, if that turns out to be wrong or
// it has an error. So the log and any error are just what one thread would give.
import cores
import io
import streams
import system
import ./importer { Importer }
import ./log_file

const default_chunk_size = 1 << 19
const usual_line_size = 256

pub fn convert(csv: Path, log: Path, chunk_size: Size = default_chunk_size) {
  require chunk_size > 0

  file = io.open(csv)
  var input = file.reader(), importer = Importer.new()
  var lines = streams.LineReader.new_batching(system.no_limit, chunk_size)

  // The start of a file is read in order, to learn the columns and regions. So is all of a pipe.
  while not (importer.has_rows() and input.size() is not none)
      and next_lines(edit lines, edit input) {
    importer.add_lines(lines.line_with_ending())
  }

  if input.size() is some(size) and lines.at < size {
    importer = add_chunks(importer, Rest { file, start: lines.at, end: size, chunk_size })
  }

  event = importer.finish()
  log_file.save_encoded(log, event, importer.encoded)
}

fn next_lines(edit lines: streams.LineReader, edit input: io.Reader) -> Bool {
  lines.next(() => input.next()) catch streams.LineTooLong(_) { panic("there's no limit") }
}

// The part of a file that's still to be read. It starts just after a newline.
type Rest { file: read io.File, start: Size, end: Size, chunk_size: Size }
  where start > 0 and chunk_size > 0

fn add_chunks(take first: Importer, rest: Rest) -> Importer {
  template = first.template()
  starts = List.filled_by(
    (rest.end - rest.start).ceil_div(rest.chunk_size),
    i => rest.start + i * rest.chunk_size,
  )
  cores.fold(
    starts,
    :in_order,
    first,
    start => (start, rest.with_lines(start, text => template.read(text))),
    (edit importer, take result) => {
      (start, found) = take result
      if take found is some(chunk) and importer.add_chunk(chunk) { return }
      rest.with_lines(start, text => importer.add_lines(text))
    },
  )
}

// Passes `f` the lines that begin in the chunk at `start`, to the end of the last of them.
fn Rest.with_lines<R: Owned, E>(self, start: Size, f: fn([u8]) -> R fails E) -> R {
  // A line begins after each newline, so this reads from the byte before.
  size = min(@chunk_size, @end - start)
  var text = @read(start - 1, size + usual_line_size)
  first = text[..size].find('\n') else return f([])

  var last = size + text[size..].find_or_end('\n')
  while last == text.size and start - 1 + text.size < @end {
    text.append(@read(start - 1 + text.size, text.size))
    last += text[last..].find_or_end('\n')
  }

  f(text.first_items(last + 1)[first + 1..])
}

fn Rest.read(self, at: Size, most: Size) -> List<u8> {
  @file.read_exact(at, min(most, @end - at)) else fail @file.error(:busy)
}
