// A scale for tests to act on. Its methods take what's really on the hook, in grams.
import ./frames { Body, Display, Frame, Herder, Numbers }
import ./legacy { Legacy }

pub data Scale {
  sack: Int = 400,
  is_net: Bool = true,
  zero_point: Int = 0,
  frame_count: Int = 0,
  tag_count: Int = 0,
  sent: List<Frame> = [],
}

fn Scale.send(edit self, body: Body) {
  @sent.push(Frame { frame_count: @frame_count % 128, tag_count: @tag_count % 128, body })
  @frame_count += 1
}

fn Scale.display(self, load: Int) -> Display {
  weight = load - @zero_point - if @is_net { @sack } else { 0 }
  Display { numbers: Numbers { weight, sack: @sack }, is_net: @is_net }
}

pub fn Scale.tag(edit self, herder: Herder) {
  @tag_count += 1
  @send(:tag(herder))
}

pub fn Scale.hold(edit self, load: Int, times: Int = 3) {
  for _ in 0..times {
    @send(:display(Display { ..@display(load), is_steady: true }))
  }
}

// Settles at each load in turn.
pub fn Scale.hold_each(edit self, loads: [Int], times: Int = 3) {
  for load in loads { @hold(load, times) }
}

pub fn Scale.swing(edit self, loads: [Int]) {
  for load in loads { @send(:display(@display(load))) }
}

pub fn Scale.garble(edit self, times: Int, is_steady: Bool) {
  for _ in 0..times { @send(:display(Display { numbers: none, is_steady })) }
}

pub fn Scale.press_zero(edit self, load: Int) {
  @zero_point = load
  for _ in 0..3 {
    @send(:display(Display { ..@display(load), is_steady: true, is_zeroing: true }))
  }
}

// Holds a load steady, before and after the scale takes what it reads as the empty sack.
pub fn Scale.tare(edit self, load: Int) {
  @hold(load)
  @sack = load - @zero_point
  @hold(load)
}

// Drops the latest frames, as if they had never arrived.
pub fn Scale.lose(edit self, count: Int) { @sent.truncate(@sent.size - count) }

pub fn Scale.bytes(self) -> List<u8> { Legacy.encode(@sent) }
