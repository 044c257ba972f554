import server/scenarios
import ./fake_scale { Scale }
import ./tool { expect_report }
import ./weights { EmptyGrams, GrossGrams }

fn lost_and_paid(gross: GrossGrams, sack: EmptyGrams, percent: Percent) -> (Int, Int) {
  weighing = Weighing { position: 0, visit: 1, herder: 7, gross, sack }
  (deduction(weighing, percent), paid_grams(weighing, percent))
}

test lost_and_paid {
  12_400, 400, 0  => (0, 12_000)
  12_400, 400, 3  => (360, 11_640)
  5_409, 400, 5   => (250, 4_759)
  5_410, 400, 5   => (250, 4_760)
  5_411, 400, 5   => (251, 4_760)
  5_430, 400, 5   => (251, 4_779)
  1_400, 1_350, 1 => (0, 50)
  1_401, 1_350, 1 => (1, 50)
  401, 400, 30    => (0, 1)
  402, 400, 30    => (1, 1)
  109_998, 1, 30  => (32_999, 76_998)
}

// The tests below run the whole tool.

fn with_two_sacks(first: Int, second: Int) -> Scale {
  var scale = Scale {}
  scale.tag(7)
  scale.hold_each([0, first, 0, second, 0])
  scale
}

test "a receipt gives the percentage for damp, and each line its deduction" with scenarios {
  expected = """
    Receipt for herder 7, less 3% for damp
      sack 1     12400 g -   400 g -   360 g = 11640 g
      sack 2      7400 g -   400 g -   210 g =  6790 g
      total: 18430 g in 2 sacks
    """
  percent = each("3", "0000000000000000000000003")
  expect_report(with_two_sacks(12_400, 7_400), expected, exit_code: 0, damp: percent)
}

test "a deduction is rounded to the nearest gram, and an exact half down" with scenarios {
  var scale = Scale {}
  for herder in 1..=4 {
    scale.tag(herder)
    if herder == 1 { scale.hold(0) }
    scale.hold([5_409, 5_410, 5_411, 5_430][herder - 1])
    scale.hold(0)
  }

  expected = """
    Receipt for herder 1, less 5% for damp
      sack 1      5409 g -   400 g -   250 g =  4759 g
      total: 4759 g in 1 sack

    Receipt for herder 2, less 5% for damp
      sack 2      5410 g -   400 g -   250 g =  4760 g
      total: 4760 g in 1 sack

    Receipt for herder 3, less 5% for damp
      sack 3      5411 g -   400 g -   251 g =  4760 g
      total: 4760 g in 1 sack

    Receipt for herder 4, less 5% for damp
      sack 4      5430 g -   400 g -   251 g =  4779 g
      total: 4779 g in 1 sack
    """
  expect_report(scale, expected, exit_code: 0, damp: "05")
}

test "no damp comes off a listed repeat or an empty sack" with scenarios {
  var scale = Scale {}
  scale.hold_each([0, 400, 0, 9_400, 0])
  scale.tag(7)
  scale.hold_each([10_400, 0])
  expected = """
    Receipt for herder 7, less 30% for damp
      sack 1     10400 g -   400 g -  3000 g =  7000 g
      total: 7000 g in 1 sack

    Weighings to repeat
      repeat 1: unknown herder, before any sack (byte 135): no herder's tag was read for it; 9400 g on the hook

    Empty sacks weighed
      400 g, before any sack (byte 45)
    """
  expect_report(scale, expected, exit_code: 1, damp: "30")
}

test "damp comes off a paid repeat, and every weight under the rulings" with scenarios {
  var scale = Scale {}
  scale.hold_each([0, 9_400, 0])
  scale.tag(7)
  scale.hold_each([12_400, 0, 7_400, 0])
  scale.tag(8)
  scale.hold_each([6_400, 0])
  text = "repeat 1 herder 8\nsack 2 herder 8\nsack 2 empty 650\nsack 3 strike\n"
  expected = """
    Receipt for herder 8, less 4% for damp
      repeat 1    9400 g -   400 g -   360 g =  8640 g
      sack 2      7400 g -   650 g -   270 g =  6480 g
      total: 15120 g in 2 sacks

    Receipt for herder 7, less 4% for damp
      sack 1     12400 g -   400 g -   480 g = 11520 g
      total: 11520 g in 1 sack

    Rulings
      before: 24000 g in 3 sacks
      repeat 1: now 8640 g for herder 8
      sack 2: was 6720 g for herder 7, now 6480 g for herder 8
      sack 3: was 5760 g for herder 8, now struck
      after: 26640 g in 3 sacks
    """
  expect_report(scale, expected, exit_code: 0, rulings: text, damp: "4")
}

test "a ruled empty sack comes off first, and a deduction of 0 g is shown" with scenarios {
  var scale = Scale {}
  scale.tag(7)
  scale.hold_each([0, 1_400, 0])
  expected = """
    Receipt for herder 7, less 1% for damp
      sack 1      1400 g -  1350 g -     0 g =    50 g
      total: 50 g in 1 sack

    Rulings
      before: 990 g in 1 sack
      sack 1: was 990 g for herder 7, now 50 g for herder 7
      after: 50 g in 1 sack
    """
  expect_report(scale, expected, exit_code: 0, rulings: "sack 1 empty 1350\n", damp: "1")
}

// Taking 5% off the totals themselves would leave 9,519 g and 9,521 g.
test "a total is the sum of its lines, whichever way they were rounded" with scenarios {
  (gross, lost) = each((5_410, 250), (5_411, 251))
  expected = """
    Receipt for herder 7, less 5% for damp
      sack 1      {gross} g -   400 g -   {lost} g =  4760 g
      sack 2      {gross} g -   400 g -   {lost} g =  4760 g
      total: 9520 g in 2 sacks
    """
  expect_report(with_two_sacks(gross, gross), expected, exit_code: 0, damp: "5")

  closed = "{expected}\n\nRulings\n  before: 9520 g in 2 sacks\n  after: 9520 g in 2 sacks"
  expect_report(with_two_sacks(gross, gross), closed, exit_code: 0, rulings: "", damp: "5")
}
