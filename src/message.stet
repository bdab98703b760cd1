// Keeps the end of what one run writes to its standard error. Blank space after the last word
// doesn't count toward the limit, or enough of it would push a warning out.
must only panic explicitly

const max_bytes = 1000

// It has something other than spaces, tabs, form feeds and line endings.
pub spec fn says_something(bytes: [u8]) -> Bool {
  any byte in bytes { byte is not (' ' | '\t' | '\n' | '\r' | 0x0c) }
}

pub type Message { pub readonly written: ProofOnly<List<u8>> = proof_only([]), kept: List<u8> = [] }
  claim says_something(@kept) == says_something(@written)

pub fn Message.new() -> Message {
  claim result.written.size == 0

  Message {}
}

pub fn Message.add(edit self, chunk: [u8]) {
  claim @written == old @written + chunk

  @written = proof_only(@written + chunk)
  @kept.extend(chunk)
  end = @kept.trim_end().size
  @kept.truncate(end + max_bytes)  // These blanks are part of the message if more words follow.
  @kept.remove_range(0, max(end - max_bytes, 0))
}

pub fn Message.is_empty(self) -> Bool {
  claim result == not says_something(@written)

  @kept.trim_end().is_empty()
}

pub fn Message.text(self) -> Text { @kept.trim().utf8_lossy() }
