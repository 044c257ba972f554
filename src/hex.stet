// Reads a stream that's written out in hex, as it is in a fault report.

pub data BadLine { number: Int }

pub BadLine is Shown {
  fn text(self) -> LogLine { "line {@number}: expected two hex digits for each byte" }
}

fn leading_byte(text: [u8]) -> u8? {
  [high, low, ..] = text else return none
  u8((try high.to_digit(16)) * 16 + (try low.to_digit(16)))
}

// The text is taken as bytes, since a comment may be in any encoding.
pub fn decode(text: [u8]) -> List<u8> {
  var bytes = List<u8>(), at = 0
  while at < text.size {
    rest = text[at..]
    match rest {
      [' ' | '\t' | '\n', ..] | ['\r', '\n', ..] => at += 1
      ['#', ..] => at += rest.find_or_end('\n')
      else => {
        byte = leading_byte(rest) else fail BadLine { number: text[..at].split('\n').count() }
        bytes.push(byte)
        at += 2
      }
    }
  }

  bytes
}
