// The frames that the scale sends. legacy/scale_frame.h describes their bytes.

pub const frame_size = 15

pub type Counter = Int where 0 <= it <= 127
pub type Herder = Int where 0 <= it <= 999_999_999
pub type ShownGrams = Int where -99_999 <= it <= 99_999
pub type SackGrams = Int where 0 <= it <= 9_999

pub data Numbers { weight: ShownGrams, sack: SackGrams }

pub data Display {
  numbers: Numbers?,  // This is none if any digit is unreadable.
  is_steady: Bool = false,
  is_zeroing: Bool = false,
  is_net: Bool = false,  // The scale has already subtracted the empty sack from the weight.
}

pub type Body = display(Display) | tag(Herder)

pub data Frame { frame_count: Counter, tag_count: Counter, body: Body }
