// A log that doesn't wait for its reader. The usual one blocks once a pager has stopped reading.
// No run would then be read from or killed, and healthy runs would use up their timeouts.
import exec { Exec }
import net { Net }
import system { LogRecord }

// What the reader has no room for is offered again with the next line.
pub type Backlog { stream: net.ConnId?, unwritten: List<u8> = [] }

pub fn Backlog.new() -> Backlog {
  Backlog { stream: if Exec.standard_stream(:error) is :ok(stream) { stream } else { none } }
}

pub Backlog is Log {
  forward is_enabled

  fn record(edit self, record: LogRecord) { @line(record.text()) }

  fn line(edit self, line: LogLine) {
    stream = @stream else return Log.line(line)
    @unwritten.extend("{line.unquoted()}\n")
    match Net.write_some(stream, @unwritten) {
      :sent(size) => @unwritten.remove_range(0, size)
      :closed | :secured => @unwritten.clear()  // The forecast goes on without its log.
    }
  }
}

// Waits for the reader to take the rest.
pub fn Backlog.finish(take self) {
  if @stream is some(stream) { _ = Net.write(stream, @unwritten) }
}
