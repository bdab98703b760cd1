// Notices if one of the reservoir's tables has changed. Each run reads them for itself, so a change
// would mix two reservoirs in one forecast. What their bytes mean is the router's business.
import io

// What a table held at one time.
pub type Table { pub readonly path: Path, bytes: List<u8> }

pub fn Table.read(path: Path) -> Table {
  claim io.read.calls.size <= 1
  claim before io.read(from, _) { identical(from, path) }
  claim if succeeds {
    identical(result.path, path) and any io.read(_, _) returned bytes { result.bytes == bytes }
  }

  // Reading a pipe or a device might never end, and the router wouldn't get the same bytes.
  if io.stat(path) is some(stat) and stat.kind is not :file {
    fail io.error(path, if stat.kind is :folder { :is_folder } else { :not_file })
  }

  Table { path, bytes: io.read(path) }
}

// Reads the table again. Returns none if it's as it was, and otherwise says what's wrong.
pub fn Table.change(self) -> LogLine? {
  claim Table.read.calls.size == 1
  claim before Table.read(path) { identical(path, @path) }
  claim (result is none) == any Table.read(_) returned now { now.bytes == @bytes }

  now = Table.read(@path) catch e { return "a table can no longer be read: {e}" }
  if now.bytes == @bytes { return none }
  "the table {quoted_line(@path.display())} changed during the forecast"
}
