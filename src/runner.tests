import system { LogRecord }
import ./helpers

type FakeLog { lines: List<Text> = [] }

FakeLog is Log {
  forward is_enabled

  fn record(edit self, record: LogRecord) { @line(record.text()) }
  fn line(edit self, line: LogLine) { @lines.push(line.unquoted()) }
}

// The text as a log quotes it. It's done a character at a time, so no limit on size applies.
fn escaped(text: Str) -> Text {
  text.char_list()
    .map(char => {
      quoted = "{quoted_line("{char}")}"
      "{quoted[1..quoted.size - 1]}"
    })
    .join("")
}

// Part of a run's errors, which is repeated so that they often come to over 1,000 bytes.
type Part = bytes(List<u8>) | text(Text)
data Piece { part: Part, times: u8 }

test "a member's log line ends with the last 1,000 bytes of its errors, whatever they are" (
  pieces: List<Piece>,
  ending: Ending,
) {
  var member = helpers.member("0 102.000\nEND 1\n", ending), errors = List<u8>()
  for piece in pieces {
    chunk = match piece.part {
      :bytes(bytes) => bytes
      :text(text) => copy text.bytes
    }

    for _ in 0..piece.times {
      member.message.add(chunk)
      errors.extend(chunk)
    }
  }

  var logged = FakeLog {}
  with Log = edit logged { log(member) }
  kept = errors.trim_end().last_items(1000).trim_start().utf8_lossy()
  field = if kept.is_empty() { "" } else { " router=\"{escaped(kept)}\"" }
  expect logged.lines.size == 1
  expect logged.lines[0].cut_text(` member="m" levels=1`).1 == field
}
