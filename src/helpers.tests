import ./message { Message }
import ./odds { Ending, Member }
import ./output { Level, Output }
import ./query { Hour, Hours, Levels, Query }

// A member whose run printed this.
pub fn member(
  printed: Str,
  ending: Ending = :exited(0),
  name: Str = "m",
  query: Frozen<Query> = Frozen.of(Query.empty()),
) -> Member {
  var read = Output.new(query)
  read.add(printed)
  Member { name, ending, output: read, message: Message.new() }
}

// Asks about these levels and hours, with the crest at 105 m.
pub fn asking(levels: [Level], hours: [Hour]) -> Frozen<Query> {
  Frozen.of(Query.new(105, [Levels { items: levels }], [Hours { items: hours }]))
}
