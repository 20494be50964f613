// Opens and reads the user's files, and words any failure for the user.
import io
import ./failure { Failure }
import ./pieces { Input }
import ./syntax { BadLine }

// Standard input has no path.
pub fn open(path: Path?) -> Input {
  Input.open(path) catch e { fail Failure.read_failed("{e}") }
}

// Lets `use` make one reading of the input.
pub fn with_reader<R: Owned>(
  source: Input,
  use: fn(take io.Reader) -> R fails io.Error | BadLine | Failure,
) -> R {
  source.read((take reader) => {
    name = copy reader.name
    use(reader) catch BadLine(line) {
      fail Failure.rejected("{name}:{line.number}: {line.message}")
    }
  }) catch io.Error(error) {
    fail Failure.read_failed("{error}")
  }
}
