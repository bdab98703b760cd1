// The levels and the hours that an outlook is asked for, as --levels and --hours give them.
import ./level { Level }

// Whole hours from time zero.
pub type Hour = Int where 0 <= it <= 100_000

// What one use of --levels gives.
pub data Levels { items: List<Level> }

pub Levels is Shown {
  fn text(self) -> Text { @items.map(level => "{level}").join(",") }
}

pub Levels is FromText {
  misfit = "must be metres, exact to the millimetre, with commas between them"

  fn read(text: Str) -> Levels? {
    var items = List<Level>()
    for item in text.split(',') { items.push(try Level.read(item)) }
    Levels { items }
  }
}

// What one use of --hours gives.
pub data Hours { items: List<Hour> }

pub Hours is Shown {
  fn text(self) -> Text { @items.map(hour => "{hour}").join(",") }
}

pub Hours is FromText {
  misfit = "must be whole hours from 0 to 100000, with commas between them"

  fn read(text: Str) -> Hours? {
    var items = List<Hour>()
    for item in text.split(',') { items.push(try Hour.of(try item.parse_digits(10))) }
    Hours { items }
  }
}

pub type Query { pub readonly levels: List<Level> = [], pub readonly hours: List<Hour> = [] }
  // Both lists rise, so neither has a repeat.
  claim every later, level in @levels {
    every sooner in 0..later { @levels[sooner] < level }
  }
  claim every later, hour in @hours {
    every sooner in 0..later { @hours[sooner] < hour }
  }

// The query of a command that gives no outlook.
pub fn Query.empty() -> Query { Query {} }

pub fn Query.is_empty(self) -> Bool { @levels.is_empty() }

// Either option asks for an outlook, and that always includes the crest.
pub fn Query.new(crest: Level, levels: [Levels], hours: [Hours]) -> Query {
  spec is_asked = levels.size > 0 or hours.size > 0
  claim result.is_empty() == not is_asked
  claim every level: Level {
    result.levels.has(level)
      == (is_asked and (level == crest or any list in levels { list.items.has(level) }))
  }

  claim every hour: Hour {
    result.hours.has(hour) == any list in hours { list.items.has(hour) }
  }

  if levels.is_empty() and hours.is_empty() { return Query.empty() }
  Query {
    levels: rising([crest] + levels.flat_map(list => list.items)),
    hours: rising(hours.flat_map(list => list.items)),
  }
}

fn rising<T: Ordered>(take items: List<T>) -> List<T> {
  items.sort()
  items.dedup()
  items
}
