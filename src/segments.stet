// Reads numbers from the lit segments of the scale's display.

pub type Digit = Int where 0 <= it <= 9

// The segments that show a digit, from g on the left to a on the right.
pub spec fn lit_for(digit: Int) -> u8 {
  match digit {
    0 => 0b0111111
    1 => 0b0000110
    2 => 0b1011011
    3 => 0b1001111
    4 => 0b1100110
    5 => 0b1101101
    6 => 0b1111101
    7 => 0b0000111
    8 => 0b1111111
    else => 0b1101111
  }
}

// Whether each of the `lit` places shows exactly its digit of `number`.
pub spec fn shows(lit: [u8], number: Int) -> Bool {
  last = lit.last() else return number == 0
  number >= 0 and last == lit_for(number % 10) and shows(lit[..lit.size - 1], number / 10)
}

fn read_digit(lit: u8) -> Digit? {
  claim every digit in 0..10 { (result == digit) == (lit == lit_for(digit)) }

  match lit {
    0x3f => 0
    0x06 => 1
    0x5b => 2
    0x4f => 3
    0x66 => 4
    0x6d => 5
    0x7d => 6
    0x07 => 7
    0x7f => 8
    0x6f => 9
    else => none
  }
}

// Returns none if any place isn't exactly a digit, however close it comes to one.
pub fn read_number(lit: [u8]) -> Int? {
  claim if result is some(number) { shows(lit, number) }
  claim (result is not none) == every place in lit { read_digit(place) is not none }

  var number = 0
  for place in lit { number = number * 10 + try read_digit(place) }

  number
}

test read_number {
  [0x06, 0x5b, 0x66, 0x3f, 0x3f] => 12_400
  [0x3f, 0x3f, 0x3f, 0x3f]       => 0
  [0x06, 0x5f, 0x66]             => none
  [0x00, 0x5b, 0x66]             => none
  [0x40, 0x40, 0x40]             => none
}
