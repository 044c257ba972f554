expect decode("") == []
expect decode("f1A0 0b\t7F\r\n\n00# 11\n22 # 33") == [0xf1, 0xa0, 0x0b, 0x7f, 0x00, 0x22]

test "a comment may hold anything, and only a line's end closes it" {
  byte = u8(each(0..=255))
  expect decode(concat(["01#", [byte], "02\n03"])).size == if byte == '\n' { 3 } else { 2 }
}

test "only a space, a tab, a line's end or a comment may follow a byte" {
  byte = u8(each(0..=255))
  text = concat(["01", [byte], each("", " 02")])
  if byte is ' ' | '\t' | '\n' | '#' {
    expect decode(text).first() == 1
  } else {
    expect decode(text) fails BadLine { number: 1 }
  }
}

type Piece = lower(u8) | upper(u8) | space | tab | lf | crlf | comment(List<u8>)

fn written(pieces: [Piece]) -> List<u8> {
  var text = List<u8>()
  for piece in pieces {
    match piece {
      :lower(byte) => text.extend(Int(byte).hex(2))
      :upper(byte) => text.extend(Int(byte).hex(2).upper_ascii())
      :space => text.push(' ')
      :tab => text.push('\t')
      :lf => text.push('\n')
      :crlf => text.extend("\r\n")
      :comment(words) => text.extend(concat(["#", words.filter(byte => byte != '\n'), "\n"]))
    }
  }

  text
}

test "bytes are read back however they're laid out" (pieces: List<Piece>) {
  expect decode(written(pieces)) == pieces.filter_map(piece => match piece {
    :lower(byte) | :upper(byte) => some(byte)
    else => none
  })
}

test "the first bad line is named" (before: List<Piece>, after: List<Piece>) {
  mistake = each("f 1", "f\n1", "f#\n1", "f10 ", "0xf1", "+1", "fg", "\r\r\n", "\r#\n", "\u{feff}")
  text = concat([written(before), mistake, written(after), "\nz"])
  named = {
    _ = decode(text)
    0
  } catch bad {
    bad.number
  }

  expect named == 1 + before.count(piece => piece is :lf | :crlf | :comment(_))
}
