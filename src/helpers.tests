import ./level { Level }
import ./message { Message }
import ./odds { Ending, Member }
import ./output { Output }
import ./query { Hour, Hours, Levels, Query }

// Whole output that peaks a metre below a crest of 105 m, and a millimetre above it.
pub const dry_output = "0 100.000\n60 104.000\nEND 2\n"
pub const spill_output = "0 100.000\n60 105.001\nEND 2\n"

// A member whose run printed this.
pub fn member(
  printed: Str,
  ending: Ending = :exited(0),
  name: Str = "m",
  query: Frozen<Query> = Frozen.of(Query.empty()),
) -> Member {
  var read = Output.new(query)
  read.add(printed)
  Member { name, ending, output: read, message: Message.new() }
}

// Asks about these levels and hours, with the crest at 105 m.
pub fn asking(levels: [Level], hours: [Hour]) -> Frozen<Query> {
  Frozen.of(Query.new(105, [Levels { items: levels }], [Hours { items: hours }]))
}
