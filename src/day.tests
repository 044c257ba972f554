import ./fake_scale { Scale }
import ./frames { frame_size }
import ./recording

fn day_of(scale: Scale) -> Day { read(scale.bytes()).0 }

fn totals(day: Day) -> List<(Herder, Int)> {
  day.receipts.map(receipt => (receipt.herder, receipt.total_grams))
}

fn counted_in(day: Day) -> List<Weighing> {
  day.receipts.flat_map(receipt => receipt.lines).map(line => line.weighing)
}

fn Scale.weigh(edit self, load: Int) {
  @hold(load)
  @hold(0)
}

test "each visit with a sack gets its own receipt" {
  var scale = Scale {}
  scale.tag(7)
  scale.weigh(12_400)
  scale.tag(7)
  scale.weigh(9_401)
  scale.tag(8)
  scale.weigh(5_400)
  scale.tag(9)
  scale.tag(8)
  scale.weigh(1_400)
  expect totals(day_of(scale)) == [(7, 21_001), (8, 5_000), (8, 1_000)]
}

test "a weighing to repeat names each herder who may own it" {
  var scale = Scale {}
  scale.tag(7)
  scale.hold(12_400)
  scale.tag(8)
  scale.hold(12_400)
  scale.tag(9)
  scale.hold(0)
  label = Label { kind: :repeat, number: 1 }
  when = When { sacks_before: 0, byte: 15 }
  draft = Draft { position: 3, visit: 2, gross: 12_400, herder: none, sack: 400 }
  expect day_of(scale).repeats
    == [Repeat { label, when, herders: [7, 8], reason: :tag_changed, draft }]
}

test "a herder who comes back after a lost tag gets a new receipt" {
  var scale = Scale {}
  scale.tag(7)
  scale.weigh(12_400)
  scale.tag(8)
  scale.weigh(9_400)
  scale.lose(7)
  scale.tag(7)
  scale.hold(0)
  scale.weigh(5_400)
  expect totals(day_of(scale)) == [(7, 12_000), (7, 5_000)]
}

test "a gap is listed where it begins" {
  var scale = Scale {}
  scale.hold(0, 9)
  var bytes = scale.bytes()
  for at in 45..90 { bytes[at] = 0 }
  expect read(bytes).0.repeats.map(repeat => repeat.when.byte) == [45]
}

// The tests below act out a day at the scale, and compare the receipts with what really happened.

type FewHerders = Int where 1 <= it <= 3
type Cashmere = Int where 51 <= it <= 90_000
type TareGrams = Int where 51 <= it <= 2_000  // An empty sack that the scale can be tared with.
type Settling = Int where 0 <= it <= 100

// What the scale may show while a sack swings. A glimpse is steady for one frame, like a
// half-updated display that looks like a number.
type Wobble = moving(u16) | through_zero | garbled | glimpse(u16)

data Sack { cashmere: Cashmere, settling: Settling, before: List<Wobble>, between: List<Wobble> }

type Act = tag(FewHerders) | weigh(Sack) | weigh_empty_sack(TareGrams) | switch_net | zero

// A sack that was really weighed. `heaviest` is where it first settled, before it came to `grams`.
data Sale { visit: Int, herder: Herder, grams: Int, heaviest: Int }

fn Scale.wobble(edit self, wobbles: [Wobble]) {
  for wobble in wobbles {
    match wobble {
      :moving(load) => @swing([Int(load)])
      :through_zero => @swing([0, 0, 0])
      :garbled => @garble(1, is_steady: false)
      :glimpse(load) => {
        @swing([Int(load)])
        @hold(Int(load), 1)
        @swing([Int(load)])
      }
    }
  }
}

fn act_out_day(acts: [Act], take scale: Scale = Scale {}) -> (Scale, List<Sale>) {
  var sales = List<Sale>(), herder = 1, visit = 0
  scale.tag(herder)
  for act in acts {
    match act {
      :tag(next) => {
        scale.tag(next)
        if next != herder { visit += 1 }
        herder = next
      }
      :weigh(sack) => {
        heaviest = sack.cashmere + sack.settling
        scale.wobble(sack.before)
        scale.hold(heaviest + scale.sack)
        scale.wobble(sack.between)
        scale.weigh(sack.cashmere + scale.sack)
        sales.push(Sale { visit, herder, grams: sack.cashmere, heaviest })
      }
      :weigh_empty_sack(grams) => {
        scale.hold(grams)
        scale.sack = grams
        scale.weigh(grams)
      }
      :switch_net => scale.is_net = not scale.is_net
      :zero => scale.press_zero(0)
    }
  }

  scale.hold(0)
  (scale, sales)
}

test "every sack of an undamaged day is on its herder's receipt, once" (acts: List<Act>) {
  (scale, sales) = act_out_day(acts)
  var expected = Map<(Int, Herder), List<Int>>()
  for sale in sales {
    expected.get_or_insert((sale.visit, sale.herder), []).push(sale.grams)
  }

  day = day_of(scale)
  expect day.repeats == []
  expect totals(day) == expected.map(((_, herder), grams) => (herder, grams.sum()))
  expect day.receipts.map(receipt => receipt.lines.map(line => line.weighing.grams()))
    == expected.values()
}

type SlingGrams = Int where 51 <= it <= 9_000

test "every sack that's weighed in a zeroed sling is on a receipt, though the sling comes down" (
  sling: SlingGrams,
  is_sling_seen: Bool,
  sack: TareGrams,
  acts: List<Act>,
) {
  var opening = Scale { sack: each(0, sack + 1) }
  if is_sling_seen { opening.hold(sling) }
  opening.press_zero(sling)
  opening.zero_point = 0  // From here on, a load is what's in the sling.

  var (scale, sales) = act_out_day([Act.weigh_empty_sack(sack)] + acts, opening)
  scale.hold(-sling)
  counted = counted_in(day_of(scale))
  expect counted.map(one => (one.herder, one.grams())) == sales.map(one => (one.herder, one.grams))
}

type GapSize = Int where 1 <= it <= 40 * frame_size
type Damage = flip(at: u16) | drop(at: u16, size: GapSize)
type Damages = List<Damage> where it.size <= 3

// Nothing can show that frames are missing before the first or after the last, so those two are
// kept.
fn damaged(take bytes: List<u8>, damages: Damages) -> List<u8> {
  for damage in damages {
    room = bytes.size - 2 * frame_size
    if room == 0 { break }
    match damage {
      :flip(at) => bytes[frame_size + Int(at) % room] ^= 4
      :drop(at, size) => {
        from = Int(at) % room
        bytes.remove_range(frame_size + from, frame_size + min(from + size, room))
      }
    }
  }

  bytes
}

test "damage never invents, doubles or misplaces a sack, or loses one without a word" (
  acts: List<Act>,
  damages: Damages,
) {
  (scale, sales) = act_out_day(acts)
  day = read(damaged(scale.bytes(), damages)).0
  counted = counted_in(day)

  var unclaimed = sales[..]
  for weighing in counted {
    found = unclaimed.find_where(sale => {
      sale.herder == weighing.herder and [sale.grams, sale.heaviest].has(weighing.grams())
    })

    index = found else panic("herder {weighing.herder} brought no such sack")
    unclaimed = unclaimed[index + 1..]
  }

  expect counted.size == sales.size or not day.repeats.is_empty()
}

// This leaves out the three empty frames that end the day.
fn bytes_sent_by(acts: [Act]) -> Int { (act_out_day(acts).0.sent.size - 3) * frame_size }

test "a herder whose sack is lost to damage is named in a repeat, if only as unknown" (
  before: List<Act>,
  lost: List<Act>,
  after: List<Act>,
  damages: Damages,
) {
  (scale, sales) = act_out_day(before + lost + after)
  var bytes = scale.bytes()
  for at in bytes_sent_by(before)..bytes_sent_by(before + lost) { bytes[at] = 0 }

  day = read(damaged(bytes, damages)).0
  counted = counted_in(day)
  for herder in 1..=3 {
    if counted.count(one => one.herder == herder) < sales.count(one => one.herder == herder) {
      expect day.repeats.any(repeat => repeat.herders.has(herder) or repeat.herders.has(none))
    }
  }
}

// The tests below press zero at any moment, whatever is on the hook.

type Hook = bare | empty_sack | small_sale | large_sale
type FrameCount = Int where 1 <= it <= 4
type Move = hang(Hook, FrameCount) | zero

fn expect_true_weights(sack: TareGrams, is_net: Bool, moves: [Move]) {
  var scale = Scale { sack, is_net }, load = 0
  var load_by_frame: List<Int> = [0]
  scale.tag(7)

  // In the end the zero is put right, and one more sack is weighed.
  ending: [Move] = [:hang(:bare, 3), :zero, :hang(:bare, 3), :hang(:large_sale, 3), :hang(:bare, 3)]
  for move in moves + ending {
    match move {
      :hang(hook, times) => {
        load = [0, sack, sack + 300, sack + 12_000][Int(hook)]
        scale.hold(load, times)
      }
      :zero => scale.press_zero(load)
    }

    load_by_frame.grow_to(scale.sent.size, load)
  }

  (sights, _) = recording.read(scale.bytes())
  counted = counted_in(account_for(sights))
  for weighing in counted {
    expect weighing.grams() == load_by_frame[sights[weighing.position].at / frame_size] - sack
  }

  expect counted.last()?.position == sights.size - 6
}

test "whenever zero is pressed, a receipt has the cashmere's true weight" (
  sack: TareGrams,
  is_net: Bool,
  moves: List<Move>,
) {
  expect_true_weights(sack, is_net, moves)
}

test "every five moves after an empty sack is hung give true weights" {
  choices: [Move] = [:hang(:bare, 3), :hang(:empty_sack, 3), :hang(:large_sale, 3), :zero]
  var moves: List<Move> = [:hang(:empty_sack, each(2, 3))]
  for _ in 0..5 { moves.push(choices[each(0..4)]) }
  expect_true_weights(150, is_net: true, moves)
}

// The test below zeroes a load away where no frame shows it.

type Unseen = before_stream | wholly_lost | marks_lost | swinging_through_zero
type Leeway = Int where -50 <= it <= 50
type HeavyGrams = Int where 1_001 <= it <= 50_000

// Any other load can't be told from a lifted hook when it comes off.
type ZeroedLoad = empty_sack(Leeway) | heavy(HeavyGrams)

test "a load that was zeroed away unseen cheats nobody, if the hook is ever bare" (
  sack: TareGrams,
  is_net: Bool,
  zeroed: ZeroedLoad,
  added: List<u16>,
  bare_after: u8,
) {
  load = match zeroed {
    :empty_sack(leeway) => max(sack + leeway, 51)
    :heavy(grams) => Int(grams)
  }

  unseen = each(Unseen.all)
  var scale = Scale { sack: 0, is_net }
  if unseen is not :before_stream {
    scale.hold(sack)
    scale.sack = sack
    scale.weigh(sack)
    scale.hold(load)
  }

  if unseen is :swinging_through_zero { scale.swing([0]) }
  scale.sack = sack
  scale.press_zero(load)
  scale.lose([3, 6, 3, 0][Int(unseen)])

  scale.tag(7)
  for index in 0..=added.size {
    if index == Int(bare_after) % (added.size + 1) { scale.hold(0) }
    scale.hold(load)
    if added.get(index) is some(grams) { scale.hold(load + Int(grams)) }
  }

  // Nothing that was added is a sack, but the one after the zero is put right is.
  scale.hold(0)
  scale.press_zero(0)
  scale.hold(0)
  scale.weigh(sack + 9_000)
  expect totals(day_of(scale)) == [(7, 9_000)]
}

// The test below does anything at all to the scale, and then weighs an empty sack afresh.

type AnyLoad = Int where -2_000 <= it <= 13_000

type Trouble =
  | hold(AnyLoad, FrameCount)
  | swing(AnyLoad)
  | zero(AnyLoad)
  | lift_by_empty_sack
  | set_figure(frames.SackGrams)
  | gap(FrameCount)

test "every sack is on its receipt once an empty sack is weighed afresh, whatever came before" (
  troubles: List<Trouble>,
  sack: TareGrams,
  acts: List<Act>,
) {
  var opening = Scale {}
  for trouble in troubles {
    match trouble {
      :hold(load, times) => opening.hold(load, times)
      :swing(load) => opening.swing([load])
      :zero(load) => opening.press_zero(load)
      :lift_by_empty_sack => opening.hold(opening.zero_point - opening.sack)
      :set_figure(grams) => opening.sack = grams
      :gap(count) => opening.garble(count, is_steady: true)
    }
  }

  opening.zero_point = 0  // From here on, a load is what's on top of the last zero.
  opening.sack = each(0, sack + 1)
  (scale, sales) = act_out_day([Act.weigh_empty_sack(sack)] + acts, opening)
  counted = counted_in(day_of(scale))
  expect counted.map(one => (one.herder, one.grams())) == sales.map(one => (one.herder, one.grams))
}
