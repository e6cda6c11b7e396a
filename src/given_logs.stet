// The logs that a command counts together, as the command line names them.
import cli

pub type GivenLogs { files: List<cli.File> }

pub fn GivenLogs.new(first: cli.File, also: [cli.File]) -> GivenLogs {
  GivenLogs { files: [first] + also }
}

pub fn GivenLogs.paths(self) -> List<Path> { @files.map(log => log.path()) }

// Returns how a path was given, if it's one of several logs. A path's own text may be tidier.
pub fn GivenLogs.name_of(self, path: Str) -> Str? {
  if @files.size == 1 { return none }
  @files.first_where(log => log.path().display() == path)?.text()
}

// Begins a message with the name of the log that it's about, if that's one of several.
pub fn GivenLogs.about(self, path: Str, message: Str) -> Text {
  if @name_of(path) is some(name) { "\"{name}\": {message}" } else { message }
}
