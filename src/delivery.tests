import system { FakeDisk }

with Fs, Disk, FileInfo, FileControl = FakeDisk.new()

test "a digest is of all of a file's bytes, and of nothing else" (piece: List<u8>, times: u8) {
  bytes = List.filled(100 * Int(times), piece.first_items(20)).flat_map(part => part)
  Fs.files["m"] = bytes
  expect digest_of("m") == sha256.sha256(bytes)
}

test "a file that may not be read has no digest" {
  Fs.files["m"] = []
  Fs.denied = ["m"]
  expect digest_of("m") is none
}

test "a file that's only unreadable for the moment isn't taken for one that never was" {
  Fs.files["m"] = []
  Disk.open.answer_next(:failed(each(:busy, :too_many)))
  expect digest_of("m") fails io.Error { .. }
}
