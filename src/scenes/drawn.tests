// Generated runs, for the tests that compare the command with a model or with itself. The crest is
// at 105 m.
import exec { Script, ScriptStep }
import ../main { add_member }

pub type Offset = Int where -3 <= it <= 1  // Millimetres from the crest.

pub fn metres(offset: Int) -> Text {
  "{(105_000 + offset) / 1000}.{((105_000 + offset) % 1000).zero_pad(3)}"
}

// A line with a level. Its time is on the hour, or a second to either side.
pub data Line { hour: NearHour, slip: Slip, offset: Offset }
pub type NearHour = Int where 0 <= it <= 3
pub type Slip = Int where -1 <= it <= 1

pub fn Line.time(self) -> Int { max(@hour * 3600 + @slip, 0) }

// What a run writes to its standard error, before or after its levels.
pub data Remark { is_blank: Bool, is_long: Bool, is_late: Bool }

fn Remark.text(self) -> Text {
  (if @is_blank { " \t\r\n" } else { "look" }).repeat(if @is_long { 300 } else { 1 })
}

// All that the router does with one member. The lines' times come in any order.
pub data Run { lines: Lines, fate: Fate, seconds: u8, remarks: Remarks }
pub type Lines = List<Line> where it.size >= 1
pub type Fate = finishes | hangs | fails_at_end | stops_early(u8)
pub type Remarks = List<Remark> where it.size <= 3

fn Run.text(self) -> Text {
  var text = ""
  for line in @lines { text.add("{line.time()} {metres(line.offset)}\n") }
  text.add("END {@lines.size}\n")
  if @fate is :stops_early(at) { text.truncate(Int(at) % text.size) }
  text
}

// The lines that it prints in full.
pub fn Run.seen(self) -> List<Line> { @lines.first_items(@text().count("\n")) }

// Half of the text comes at once and half after the pause, so that runs' chunks are interleaved.
pub fn Run.script(self, pause: Duration) -> Script {
  text = @text()
  half = text.size / 2
  var steps: List<ScriptStep> = [:stdout(text[..half]), :sleep(pause), :stdout(text[half..])]
  for remark in @remarks {
    steps.insert(if remark.is_late { steps.size } else { 0 }, :stderr(remark.text()))
  }

  if @fate is :hangs { steps.push(:sleep(1h)) }
  Script { steps, code: if @fate is :fails_at_end { 1 } else { 0 } }
}

pub type Ensemble = List<Run> where 1 <= it.size <= 8

// With few runs and few lines, a single line often decides a row of the outlook.
pub type ShortRun = Run where it.lines.size <= 6
pub type ShortRuns = List<ShortRun> where 1 <= it.size <= 5

// Each takes under 5 s unless it hangs. No two end together, so the log has one order. Each goes in
// the folder at its position in `folders`, or else in "in".
pub fn add_runs(runs: [Run], folders: [Text] = []) {
  for n, run in runs {
    pause = 1s * Int(run.seconds % 4) + 100ms * n
    add_member("m{n}", run.script(pause), folders.get(n) else "in")
  }
}

// The levels and the hours of an outlook.
pub data Asked { offsets: List<Offset>, hours: List<NearHour> }

pub fn Asked.options(self) -> Text {
  levels = ([0] + @offsets.map(offset => Int(offset))).map(offset => metres(offset)).join(",")
  "--levels {levels}" + @hours.map(hour => " --hours {hour}").join("")
}

// A table's row, with just one space between its words.
pub fn squeezed(row: Str) -> Text { row.words().list().join(" ") }
