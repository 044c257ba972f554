import ./fake_scale { Scale }

const full: View = :steady(Reading { gross: 12_400, sack: 400 })

fn views(bytes: [u8]) -> List<View> { read(bytes).0.map(sight => sight.view) }

fn visits(scale: Scale) -> List<Visit> { read(scale.bytes()).0.map(sight => sight.visit) }

test "a sack reads the same whether or not the scale has subtracted the empty one" {
  var scale = Scale { is_net: each(true, false) }
  scale.swing([13_000])
  scale.hold(12_400, 1)
  expect views(scale.bytes()) == [:moving(Reading { gross: 13_000, sack: 400 }), full]
}

test "a figure of up to 50 g reads as 0000, and is still added back to a net display" {
  var scale = Scale { sack: each(0..=50), is_net: each(true, false) }
  scale.hold(12_400, 1)
  expect views(scale.bytes()) == [:steady(Reading { gross: 12_400, sack: 0 })]
}

test "unreadable frames and zeroing give no weight" {
  var scale = Scale {}
  scale.garble(1, is_steady: false)
  scale.garble(1, is_steady: true)
  scale.press_zero(20)
  expect views(scale.bytes()) == [:moving(none), :unknown, :zeroing, :zeroing, :zeroing]
}

test "frames that vanish are noticed by their counter" {
  (lost, noticed) = each((0, 0), (1, 1), (2, 2), (3, 3), (127, 3))
  var scale = Scale { frame_count: each(0, 126, 127) }
  scale.hold(12_400, 1 + lost)
  scale.lose(lost)
  scale.hold(12_400, 1)
  expect views(scale.bytes()) == [full] + List.filled(noticed, View.unknown) + [full]
}

test "damage that the counter can't show is noticed by its size" {
  var scale = Scale {}
  scale.hold(12_400, 130)
  var bytes = scale.bytes()
  for at in frame_size..129 * frame_size { bytes[at] = 0 }
  expect views(bytes) == [full, :unknown, :unknown, :unknown, full]
  expect views(bytes[..3 * frame_size]) == [full, :unknown, :unknown]
  expect views(bytes[127 * frame_size..]) == [:unknown, :unknown, full]
}

test "each new herder's tag begins a visit, and the same tag twice doesn't" {
  var scale = Scale {}
  scale.hold(0, 1)
  for herder in [7, 7, 8, 7] {
    scale.tag(herder)
    scale.hold(0, 1)
  }

  expect visits(scale).map(visit => (visit.number, visit.herder))
    == [(0, none), (1, some(7)), (1, some(7)), (2, some(8)), (3, some(7))]
}

test "after a lost tag, it's nobody's turn" {
  var scale = Scale { tag_count: each(0, 126) }
  scale.tag(7)
  scale.tag(8)
  scale.lose(1)
  scale.hold(0, 1)
  expect visits(scale).last() == Visit { number: 2, herder: none }
}

// The tests below send frames whose figure keeps changing, and compare what's read with the same
// stream once its half-updated frames have been made unreadable.

type OneOfFour = Int where 0 <= it <= 3
type Mishap = sway | zeroing | garble | tag | lose | lose_tag_unnoticed
data Shown { load: OneOfFour, figure: OneOfFour, is_net: Bool, mishap: Mishap? }

fn Scale.show(edit self, shown: Shown) {
  load = [400, 450, 451, 501][shown.load]
  @sack = [0, 50, 400, 800][shown.figure]
  @is_net = shown.is_net
  mishap = shown.mishap else return @hold(load, 1)
  match mishap {
    :sway => @swing([load])
    :zeroing => {
      // Only one frame is marked, so that it can have a steady one on each side.
      @press_zero(0)
      @lose(2)
      @frame_count -= 2
    }
    :garble => @garble(1, is_steady: true)
    :tag => @tag(shown.load)
    :lose => @frame_count += 1
    :lose_tag_unnoticed => @tag_count += 1
  }
}

// A frame's weight on the hook and its figure, unless it's unreadable or marked as zeroing.
fn numbers_of(frame: Frame, must_be_steady: Bool) -> (Int, Int)? {
  :display(display) = frame.body else return none
  if display.is_zeroing or (must_be_steady and not display.is_steady) { return none }
  shown = try display.numbers
  (shown.weight + Int(display.is_net) * shown.sack, if shown.sack <= 50 { 0 } else { shown.sack })
}

fn follows(earlier: Frame, later: Frame) -> Bool {
  later.frame_count == (earlier.frame_count + 1) % 128
    and later.tag_count == (earlier.tag_count + Int(later.body is :tag(_))) % 128
}

fn should_be_unreadable(sent: [Frame], at: Size) -> Bool {
  first = sent[..at].find_last_where(frame => frame.body is :display(_)) else return false
  tags = sent[at + 1..].find_where(frame => frame.body is :display(_)) else return false
  last = at + 1 + tags
  for index in first..last {
    if not follows(sent[index], sent[index + 1]) { return false }
  }

  (old_load, old_figure) = numbers_of(sent[first], must_be_steady: true) else return false
  (new_load, new_figure) = numbers_of(sent[last], must_be_steady: true) else return false
  (load, figure) = numbers_of(sent[at], must_be_steady: false) else return false
  if old_figure == new_figure or (old_load - new_load).abs() > 50 { return false }
  not [old_figure, new_figure].has(figure)
    or [old_load, new_load].all(other => (load - other).abs() > 50)
}

fn expect_read_as_unreadable(shown: [Shown]) {
  var scale = Scale {}
  for one in shown { scale.show(one) }

  var garbled = copy scale
  for at, frame in scale.sent {
    if frame.body is :display(display) and should_be_unreadable(scale.sent, at) {
      garbled.sent[at].body = :display(Display { ..display, numbers: none })
    }
  }

  seen = read(scale.bytes())
  expect seen == read(garbled.bytes())
  expect seen.1.unreadable_frames
    == garbled.sent.count(frame => frame.body is :display(Display { numbers: none, .. }))
}

test "a frame is read as unreadable just if it's half-updated" (shown: List<Shown>) {
  expect_read_as_unreadable(shown)
}

test "just the half-updated frames are unreadable in every run of three, with any mishap" {
  plain = List.filled_by(16, index => {
    Shown { load: index / 4, figure: index % 4, is_net: true, mishap: none }
  })

  mishap = each(Mishap.all)
  (place, is_extra) = each((0, false), (1, false), (2, false), (1, true), (2, true), (3, true))
  var shown = List<Shown>()
  for index in 0..16 * 16 * 16 {
    var run: List<Shown> = [plain[index / 256], plain[index / 16 % 16], plain[index % 16]]
    if is_extra { run.insert(place, plain[0]) }
    run[place].mishap = mishap
    shown.append(run)
  }

  expect_read_as_unreadable(shown)
}
