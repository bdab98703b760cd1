data Piece { is_blank: Bool, size: u8 }

test "it's the last 1,000 bytes before any closing blanks, however they arrive" (
  pieces: List<Piece>,
) {
  var message = Message.new(), written = ""
  for at, piece in pieces {
    chunk = (if piece.is_blank { " " } else { "{at % 10}" }).repeat(10 * Int(piece.size))
    message.add(chunk)
    written.add(chunk)
    expect message.text() == written.trim_end().last_bytes(1000).trim()
    expect message.is_empty() == written.is_blank() and message.kept.size <= 2000
  }
}
