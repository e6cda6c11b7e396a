// Stops a command's output from replacing one of its inputs, and `--csv` from replacing any log.
import io
import ./log_format

pub data WouldOverwriteInput { path: Text }

pub WouldOverwriteInput is Shown {
  fn text(self) -> Text { "the output would overwrite the input" }
}

pub type WouldOverwriteLog {}

pub fn protect_inputs(inputs: [Path], output: Path) {
  for input in inputs {
    if io.is_same_file(input, output) { fail WouldOverwriteInput { path: input.display() } }
  }
}

fn protect_log(output: Path) {
  if log_format.begins_as_log(output) { fail WouldOverwriteLog {} }
}

// Where `--csv` saves, if it was given. A command makes this before it reads anything, so that a
// refusal doesn't have to wait for the count.
pub type CsvOutput { path: Path? }

pub fn CsvOutput.new(path: Path?, inputs: [Path]) -> CsvOutput {
  if path is some(output) {
    protect_inputs(inputs, output)
    protect_log(output)
  }

  CsvOutput { path }
}

// Does nothing if there was no `--csv`.
pub fn CsvOutput.save(self, write: fn(fn([u8]) fails io.Error) fails io.Error) {
  output = @path else return
  protect_log(output)  // One may have arrived during the count.
  io.save_or_print(output, write)
}
