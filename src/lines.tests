import system { FakeDisk }

with Fs, Disk, FileInfo, FileControl = FakeDisk.new()

expect tail_of("") == Tail { line_number: 1, text: [] }
expect tail_of("a\r\n\n") == Tail { line_number: 3, text: [] }
expect tail_of("a\nb\r") == Tail { line_number: 2, text: ['b', '\r'] }
expect tail_of("\u{feff}a") == Tail { line_number: 1, text: ['a'] }

const pieces: List<Text> = ["", "a", " ", "\r", "\n", "\r\n", "\u{feff}"]

test "an input has the same tail whether it's read whole or a line at a time" {
  text = each(pieces) + each(pieces) + each(pieces)
  Fs.files["input"] = text.bytes
  var reader = Reader.of(io.reader("input"))
  while reader.read_line() is not none {}
  expect reader.tail == tail_of(text)
}
