// Reads what one run of the router prints: a line such as "3600 102.013" for each time step, and
// then "END" and the number of levels. It arrives in chunks that can end anywhere, and only a
// summary is kept, so a run that prints without end can't use up memory.
must only panic explicitly

import ./level { Level }
import ./query { Query }
import ./timeline { Reading, Time, Timeline }

// The router's lines are at most 50 bytes.
const max_line_bytes = 80

type Line = level(Level) | end(count: Int) | unreadable

fn parse_line(line: [u8]) -> Line {
  claim result == meaning(line)

  if line.size > max_line_bytes { return :unreadable }
  text = line.utf8() else return :unreadable
  (first, some(second)) = text.cut(' ') else return :unreadable
  if first == "END" { return :end(second.parse_digits(10) else return :unreadable) }
  if first.is_empty() or not first.bytes.all(byte => byte.is_digit()) { return :unreadable }
  :level(Level.read(second) else return :unreadable)
}

// The time on a line that has a level.
fn time_of(line: [u8]) -> Time {
  claim result.value() == seconds_on(line)

  digits = line.cut(' ').0.utf8() else panic("a time is digits")
  Time.parse_decimal(digits) else panic("a time is digits")
}

spec fn seconds_on(line: [u8]) -> Int { value_of_digits(line[..line.find(' ') else line.size], 10) }

spec fn are_digits(bytes: [u8]) -> Bool {
  bytes.size > 0 and every byte in bytes { '0' <= byte <= '9' }
}

// What each line means, which the other claims rest on. A line of up to 80 bytes is an end if it's
// "END", a space and digits. It's a level if it's digits, a space and a number of metres that's
// exact to the millimetre. Any other line is neither.
spec fn meaning(line: [u8]) -> Line {
  opaque
  if line.size > 80 { return :unreadable }
  if line.starts_with("END ") {
    return if line[4..].parse_digits(10) is some(count) { :end(count) } else { :unreadable }
  }

  space = line.find(' ') else return :unreadable
  metres = line[space + 1..]
  if are_digits(line[..space]) and is_utf8(metres) and Level.read(metres) is some(level) {
    :level(level)
  } else {
    :unreadable
  }
}

// The router's last line is read as the count that was printed.
pub proof fn end_is_read_exactly(line: Str, count: Size) {
  require line == "END {count}"
  claim parse_line(line.bytes) == :end(count)
}

// The harm would be that something else passed for the end of a run, or for its count.
pub proof fn nothing_else_is_an_end(line: [u8]) {
  claim if parse_line(line) is :end(count) {
    line.starts_with("END ") and are_digits(line[4..]) and count == value_of_digits(line[4..], 10)
  }
}

// A line in the router's form is read as the level that was printed.
pub proof fn level_is_read_exactly(line: Str, seconds: Str, level: Level) {
  require seconds.size > 0 and every byte in seconds.bytes { '0' <= byte <= '9' }
  require line == "{seconds} {level}" and line.size <= 80
  claim parse_line(line.bytes) == :level(level)
}

// What follows the last line ending. It isn't read, since "102.013" may have been cut to "10".
pub spec fn unfinished_line(bytes: [u8]) -> [u8] {
  last = bytes.last() else return []
  if last == '\n' { [] } else { unfinished_line(bytes[..bytes.size - 1]) + [last] }
}

spec fn whole_lines(bytes: [u8]) -> [Line] {
  last = bytes.last() else return []
  before = bytes[..bytes.size - 1]
  whole_lines(before) + if last == '\n' { [meaning(unfinished_line(before))] } else { [] }
}

spec fn levels_in(lines: [Line]) -> [Level] {
  claim result.size <= lines.size

  last = lines.last() else return []
  levels_in(lines[..lines.size - 1]) + if last is :level(level) { [level] } else { [] }
}

pub spec fn printed_levels(bytes: [u8]) -> [Level] { levels_in(whole_lines(bytes)) }

// The same levels, each with its time.
pub spec fn printed_readings(bytes: [u8]) -> [Reading] {
  claim result.map(reading => reading.level) == printed_levels(bytes)

  last = bytes.last() else return []
  before = bytes[..bytes.size - 1]
  line = unfinished_line(before)
  printed_readings(before)
    + if last == '\n' and meaning(line) is :level(level) {
      [Reading { seconds: seconds_on(line), level }]
    } else {
      []
    }
}

pub spec fn is_largest(peak: Level?, levels: [Level]) -> Bool {
  if peak is some(top) {
    levels.has(top) and every level in levels { level <= top }
  } else {
    levels.size == 0
  }
}

spec fn are_all_levels(lines: [Line]) -> Bool { levels_in(lines).size == lines.size }

spec fn are_finished(lines: [Line]) -> Bool {
  last = lines.last() else return false
  last is :end(count) and 0 < count == lines.size - 1 and are_all_levels(lines[..lines.size - 1])
}

// Output is whole if it's one or more levels, then an END line that counts them, and nothing else.
pub spec fn is_whole(bytes: [u8]) -> Bool {
  are_finished(whole_lines(bytes)) and unfinished_line(bytes).size == 0
}

pub proof fn cutting_only_loses_lines(cut: [u8], uncut: [u8]) {
  require cut.is_prefix_of(uncut)
  claim printed_readings(cut).is_prefix_of(printed_readings(uncut))
  claim if is_whole(cut) and is_whole(uncut) { cut == uncut }

  cut_lines_are_a_prefix(cut, uncut)
}

proof fn cut_lines_are_a_prefix(cut: [u8], uncut: [u8]) {
  require cut.is_prefix_of(uncut)
  claim printed_readings(cut).is_prefix_of(printed_readings(uncut))
  claim whole_lines(cut).is_prefix_of(whole_lines(uncut))
  claim cut == uncut
    or unfinished_line(uncut).size > 0
    or whole_lines(cut).size < whole_lines(uncut).size

  if cut.size < uncut.size { cut_lines_are_a_prefix(cut, uncut[..uncut.size - 1]) }
}

// `truncated` output is right as far as it goes, and `garbled` output has a line that isn't.
pub type Extent = whole | truncated | garbled

pub type Output {
  pub readonly printed: ProofOnly<List<u8>> = proof_only([]),
  pub readonly peak: Level? = none,
  pub readonly level_count: Size = 0,
  pub readonly timeline: Timeline,
  lines_extent: Extent = :truncated,  // Of the whole lines alone.
  line: List<u8> = [],                // The unfinished line, or enough to show that it's too long.
}
  claim is_largest(@peak, printed_levels(@printed))
  claim @level_count == printed_levels(@printed).size
  claim (@lines_extent is :whole) == are_finished(whole_lines(@printed))
  claim (@lines_extent is :truncated) == are_all_levels(whole_lines(@printed))
  claim @line.size == min(unfinished_line(@printed).size, max_line_bytes + 1)
  claim @line.size > max_line_bytes or @line == unfinished_line(@printed)
  claim @timeline.query.is_empty() or @timeline.readings == printed_readings(@printed)

pub fn Output.new(query: Frozen<Query>) -> Output {
  claim result.printed.size == 0 and identical(result.timeline.query, query)

  Output { timeline: Timeline.new(query) }
}

pub fn Output.add(edit self, chunk: [u8]) {
  claim @printed == old @printed + chunk
  claim identical(@timeline.query, old @timeline.query)

  for byte in chunk { @add_byte(byte) }
}

fn Output.add_byte(edit self, byte: u8) {
  claim @printed == old @printed + [byte]
  claim identical(@timeline.query, old @timeline.query)

  @printed = proof_only(@printed + [byte])
  if byte != '\n' {
    if @line.size <= max_line_bytes { @line.push(byte) }
    return
  }

  line = parse_line(@line)
  @lines_extent = match line {
    :level(_) if @lines_extent is :truncated => :truncated
    :end(count) if @lines_extent is :truncated and 0 < count == @level_count => :whole
    else => :garbled
  }

  if line is :level(level) {
    @level_count += 1
    @peak = max(@peak else level, level)
    if not @timeline.query.is_empty() { @timeline.add(time_of(@line), level) }
  }

  @line.clear()
}

pub fn Output.extent(self) -> Extent {
  claim (result is :whole) == is_whole(@printed)
  claim if result is :whole { @peak is not none }

  if @lines_extent is :whole and not @line.is_empty() { :garbled } else { @lines_extent }
}
