import server/scenarios { CommandResult }
import ./day
import ./fake_scale { Scale }
import ./frames { Display, Frame }
import ./recording
import ./stream { Summary }
import ./tool { expect_report, run_on, zeroed_text }

// The tests below send frames whose figure keeps changing, and compare what's read with the same
// stream once its half-updated frames have been made unreadable.

type OneOfFour = Int where 0 <= it <= 3
type Mishap = sway | zeroing | garble | tag | lose | lose_tag_unnoticed
data Shown { load: OneOfFour, figure: OneOfFour, is_net: Bool, mishap: Mishap? }

fn Scale.show(edit self, shown: Shown) {
  load = [400, 450, 451, 501][shown.load]
  @sack = [0, 50, 400, 800][shown.figure]
  @is_net = shown.is_net
  mishap = shown.mishap else return @hold(load, 1)
  match mishap {
    :sway => @swing([load])
    :zeroing => {
      // Only one frame is marked, so that it can have a steady one on each side.
      @press_zero(0)
      @lose(2)
      @frame_count -= 2
    }
    :garble => @garble(1, is_steady: true)
    :tag => @tag(shown.load)
    :lose => @frame_count += 1
    :lose_tag_unnoticed => @tag_count += 1
  }
}

// A frame's weight on the hook and its figure, unless it's unreadable or marked as zeroing.
fn numbers_of(frame: Frame, must_be_steady: Bool) -> (Int, Int)? {
  :display(display) = frame.body else return none
  if display.is_zeroing or (must_be_steady and not display.is_steady) { return none }
  shown = try display.numbers
  (shown.weight + Int(display.is_net) * shown.sack, if shown.sack <= 50 { 0 } else { shown.sack })
}

fn follows(earlier: Frame, later: Frame) -> Bool {
  later.frame_count == (earlier.frame_count + 1) % 128
    and later.tag_count == (earlier.tag_count + Int(later.body is :tag(_))) % 128
}

fn should_be_unreadable(sent: [Frame], at: Size) -> Bool {
  first = sent[..at].find_last_where(frame => frame.body is :display(_)) else return false
  tags = sent[at + 1..].find_where(frame => frame.body is :display(_)) else return false
  last = at + 1 + tags
  for index in first..last {
    if not follows(sent[index], sent[index + 1]) { return false }
  }

  (old_load, old_figure) = numbers_of(sent[first], must_be_steady: true) else return false
  (new_load, new_figure) = numbers_of(sent[last], must_be_steady: true) else return false
  (load, figure) = numbers_of(sent[at], must_be_steady: false) else return false
  if old_figure == new_figure or (old_load - new_load).abs() > 50 { return false }
  not [old_figure, new_figure].has(figure)
    or [old_load, new_load].all(other => (load - other).abs() > 50)
}

fn expect_read_as_unreadable(shown: [Shown]) {
  var scale = Scale {}
  for one in shown { scale.show(one) }

  var garbled = copy scale
  for at, frame in scale.sent {
    if frame.body is :display(display) and should_be_unreadable(scale.sent, at) {
      garbled.sent[at].body = :display(Display { ..display, numbers: none })
    }
  }

  (sights, summary) = recording.read(scale.bytes())
  unreadable_frames = summary.unreadable_frames + summary.half_updated_frames
  expect recording.read(garbled.bytes())
    == (sights, Summary { ..summary, unreadable_frames, half_updated_frames: 0 })
  expect unreadable_frames
    == garbled.sent.count(frame => frame.body is :display(Display { numbers: none, .. }))
}

test "a frame is read as unreadable just if it's half-updated" (shown: List<Shown>) {
  expect_read_as_unreadable(shown)
}

test "just the half-updated frames are unreadable in every run of three, with any mishap" {
  plain = List.filled_by(16, index => {
    Shown { load: index / 4, figure: index % 4, is_net: true, mishap: none }
  })

  mishap = each(Mishap.all)
  (place, is_extra) = each((0, false), (1, false), (2, false), (1, true), (2, true), (3, true))
  var shown = List<Shown>()
  for index in 0..16 * 16 * 16 {
    var run: List<Shown> = [plain[index / 256], plain[index / 16 % 16], plain[index % 16]]
    if is_extra { run.insert(place, plain[0]) }
    run[place].mishap = mishap
    shown.append(run)
  }

  expect_read_as_unreadable(shown)
}

// The tests below run the whole tool, on days with a frame that's half-updated but looks whole.

test "a half-updated figure as the hook rests doesn't make a sack an empty one" with scenarios {
  var scale = Scale {}
  scale.tag(7)
  scale.hold_each([0, 800])
  scale.hold(0, 2)
  scale.sack = 800
  scale.hold(0, 1)
  scale.sack = 0
  scale.hold(0)
  expected = """
    Receipt for herder 7
      sack 1       800 g -   400 g =   400 g
      total: 400 g in 1 sack

    Stream
      valid frames: 13
      half-updated or unreadable: 1
      damaged bytes: 0
      disagreements with the old decoder: 0

    """
  expect run_on(scale) == CommandResult { stdout: expected }
}

test "a half-updated frame doesn't keep a fresh empty sack from ending a doubt" with scenarios {
  var scale = Scale {}
  for (herder, torn, full) in [(7, 800, 12_400), (8, 0, 9_400)] {
    scale.tag(herder)
    scale.hold(0)
    scale.swing([900])
    scale.press_zero(0)
    scale.hold(0)
    scale.sack = 0
    scale.hold_each([0, 400])
    scale.sack = torn
    scale.hold(torn, 1)
    scale.sack = 400
    scale.hold_each([400, 0, full, 0])
  }

  expected = """
    Receipt for herder 7
      sack 1     12400 g -   400 g = 12000 g
      total: 12000 g in 1 sack

    Receipt for herder 8
      sack 2      9400 g -   400 g =  9000 g
      total: 9000 g in 1 sack

    Weighings to repeat
      repeat 1: herder 7, before any sack (byte 75): {zeroed_text}
      repeat 2: herder 8, after sack 1 (byte 525): {zeroed_text}

    Empty sacks weighed
      400 g, before any sack (byte 210)
      400 g, after sack 1 (byte 660)
    """
  expect_report(scale, expected, exit_code: 1)
  expect day.read(scale.bytes()).1 == Summary { valid_frames: 60, half_updated_frames: 2 }
}

test "a frame can be half-updated beside a tag, but not beside a gap or a figure of 40 g"
    with scenarios {
  var scale = Scale {}
  scale.tag(7)
  scale.hold(0)
  scale.sack = 800
  scale.hold(0, 1)
  scale.tag(7)
  scale.sack = 0
  scale.hold(0)

  scale.sack = 400
  scale.hold(0, 4)
  scale.lose(1)
  for (figure, times) in [(800, 1), (0, 3), (40, 3), (80, 1), (0, 3)] {
    scale.sack = figure
    scale.hold(0, times)
  }

  scale.tare(400)
  scale.hold_each([0, 5_400, 0])
  expected = """
    Receipt for herder 7
      sack 1      5400 g -   400 g =  5000 g
      total: 5000 g in 1 sack

    Empty sacks weighed
      400 g, before any sack (byte 345)

    Stream
      valid frames: 38
      half-updated or unreadable: 1
      damaged bytes: 0
      disagreements with the old decoder: 0

    """
  expect run_on(scale) == CommandResult { stdout: expected }
}
