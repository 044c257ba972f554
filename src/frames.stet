// The frames that the scale sends. legacy/scale_frame.h describes their bytes.

import ./segments

pub const frame_size = 15

const display_start = 0xf1
const tag_start = 0xf2

const steady_mark: u8 = 1
const zeroing_mark: u8 = 2
const net_mark: u8 = 4
const minus_mark: u8 = 8
const all_marks = steady_mark | zeroing_mark | net_mark | minus_mark

pub type Counter = Int where 0 <= it <= 127
pub type Herder = Int where 0 <= it <= 999_999_999
pub type ShownGrams = Int where -99_999 <= it <= 99_999
pub type SackGrams = Int where 0 <= it <= 9_999

pub data Numbers { weight: ShownGrams, sack: SackGrams }

pub data Display {
  numbers: Numbers?,  // This is none if any digit is unreadable.
  is_steady: Bool = false,
  is_zeroing: Bool = false,
  is_net: Bool = false,  // The scale has already subtracted the empty sack from the weight.
}

pub type Body = display(Display) | tag(Herder)

pub data Frame { frame_count: Counter, tag_count: Counter, body: Body }

// CRC-14/DARC.
fn checksum(bytes: [u8]) -> u16 {
  var crc: u16 = 0
  for byte in bytes {
    crc ^= u16(byte)
    for _ in 0..8 {
      crc = if (crc & 1) == 1 { (crc >> 1) ^ 0x2804 } else { crc >> 1 }
    }
  }

  crc
}

fn is_intact(bytes: [u8]) -> Bool {
  require bytes.size == frame_size

  bytes[1..].is_ascii() and Int(checksum(bytes[..13])) == Int(bytes[13]) * 128 + Int(bytes[14])
}

fn decode_numbers(bytes: [u8]) -> Numbers? {
  require bytes.size == frame_size

  magnitude = try segments.read_number(bytes[4..9])
  sack = try segments.read_number(bytes[9..13])
  Numbers { weight: if (bytes[3] & minus_mark) != 0 { -magnitude } else { magnitude }, sack }
}

fn decode_body(bytes: [u8]) -> Body? {
  require bytes.size == frame_size

  marks = bytes[3]
  if bytes[0] == tag_start {
    return if marks == 0 { :tag(try bytes[4..13].parse_digits(10)) } else { none }
  }

  if (marks & ~all_marks) != 0 { return none }
  :display(Display {
    numbers: decode_numbers(bytes),
    is_steady: (marks & steady_mark) != 0,
    is_zeroing: (marks & zeroing_mark) != 0,
    is_net: (marks & net_mark) != 0,
  })
}

// Returns none unless the bytes are exactly one undamaged frame.
pub fn decode(bytes: [u8]) -> Frame? {
  // An unreadable digit is never guessed: the numbers are exactly those that the segments show.
  claim if result is some(frame) and frame.body is :display(display) {
    if display.numbers is some(numbers) {
      segments.shows(bytes[4..9], numbers.weight.abs())
        and segments.shows(bytes[9..13], numbers.sack)
    }
  }

  // The sign and the marks are those that were lit.
  claim if result is some(frame) and frame.body is :display(display) {
    display.is_steady == ((bytes[3] & 1) != 0)
      and display.is_zeroing == ((bytes[3] & 2) != 0)
      and display.is_net == ((bytes[3] & 4) != 0)
      and if display.numbers is some(numbers) {
        if (bytes[3] & 8) != 0 { numbers.weight <= 0 } else { numbers.weight >= 0 }
      }
  }

  // The counters, and a tag's herder, are those that were sent.
  claim if result is some(frame) {
    frame.frame_count == Int(bytes[1]) and frame.tag_count == Int(bytes[2]) and match frame.body {
      :display(_) => bytes[0] == 0xf1
      :tag(herder) => bytes[0] == 0xf2 and bytes[4..13].parse_digits(10) == herder
    }
  }

  // Only the first byte has its top bit set.
  claim if result is not none {
    bytes[0] >= 128 and every at in 1..15 { bytes[at] < 128 }
  }

  if bytes.size != frame_size { return none }
  if bytes[0] != display_start and bytes[0] != tag_start { return none }
  if not is_intact(bytes) { return none }
  Frame { frame_count: Int(bytes[1]), tag_count: Int(bytes[2]), body: try decode_body(bytes) }
}
