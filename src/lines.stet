// Finds how an input ends, whether it's read whole or a line at a time.

import io

const byte_order_mark = "\u{feff}"

// What follows an input's last LF, or all of an input that has none.
pub data Tail { line_number: Int, text: List<u8> }

// A comment isn't blank, so it counts.
pub fn Tail.may_be_cut(self) -> Bool { not @text.trim().is_empty() }

pub fn tail_of(input: Str) -> Tail {
  (before, after) = input.trim_prefix(byte_order_mark).cut_last('\n')
  Tail { line_number: input.count("\n") + 1, text: (after else before).bytes }
}

pub unique type Reader {
  pub readonly input: io.Reader,
  pub readonly tail: Tail,  // The tail of what has been read so far.
}

pub fn Reader.of(take input: io.Reader) -> Reader {
  claim identical(result.input, input)

  Reader { input, tail: Tail { line_number: 1, text: [] } }
}

// Returns the next line without its ending, or none at the end of the input.
pub fn Reader.read_line(edit self) -> List<u8>? {
  begins = @input.position()
  line = try @input.read_line()
  dropped = @input.position() - begins - line.size
  if includes_ending(dropped) { @tail.line_number += 1 } else { @tail.text = line }
  line
}

// The library doesn't say whether a line had an ending, but the number of bytes that it dropped
// does. It drops the ending, and any byte-order mark before the first line.
table includes_ending(dropped: Int) -> Bool {
  0      => false  // It dropped nothing.
  1 or 2 => true   // It dropped LF or CR LF.
  3      => false  // It dropped only the mark, which has three bytes.
  else   => true   // It dropped the mark and an ending.
}
