import ./message { Message }
import ./odds { Ending, Member }
import ./output { Output }

// A member whose run printed this.
pub fn member(printed: Str, ending: Ending = :exited(0), name: Str = "m") -> Member {
  var read = Output.new()
  read.add(printed)
  Member { name, ending, output: read, message: Message.new() }
}
