import server/scenarios
import ./fake_scale { Scale }
import ./tool { expect_report }

test Figure.new {
  0     => :unset
  50    => :unset
  51    => :empty_sack(51)
  2_000 => :empty_sack(2_000)
  2_001 => :too_heavy(2_001)
  9_999 => :too_heavy(9_999)
}

// The tests below run the whole tool, on days when the figure is too heavy or too light, or changes
// at an awkward moment.

test "nobody is paid short when a full sack is taken as the empty one" with scenarios {
  var scale = Scale {}
  scale.tag(7)
  scale.hold(0)
  scale.tare(9_400)
  scale.hold_each([0, 12_400, 0, 7_000, 0])
  scale.tare(400)
  scale.hold(0)
  scale.tag(8)
  scale.hold_each([8_400, 0])
  expected = """
    Receipt for herder 8
      sack 1      8400 g -   400 g =  8000 g
      total: 8000 g in 1 sack

    Weighings to repeat
      repeat 1: herder 7, before any sack (byte 60): the empty sack was over 2000 g; 9400 g on the hook
      repeat 2: herder 7, before any sack (byte 195): the empty sack was over 2000 g; 12400 g on the hook
      repeat 3: herder 7, before any sack (byte 285): the empty sack was over 2000 g; 7000 g on the hook

    Empty sacks weighed
      400 g, before any sack (byte 375)
    """
  expect_report(scale, expected, exit_code: 1)
}

test "the scale's figure for the empty sack may be 2,000 g, but not 2,001 g" with scenarios {
  var scale = Scale {}
  scale.hold_each([0, 2_030])
  scale.sack = 2_000
  scale.hold_each([2_030, 0])
  scale.tag(7)
  scale.hold_each([12_400, 0, 1_990])
  scale.sack = 2_001
  scale.hold_each([1_990, 0, 12_400, 0])
  scale.swing([8_300, 6_900, 7_800])
  scale.hold(0)
  expected = """
    Receipt for herder 7
      sack 1     12400 g -  2000 g = 10400 g
      total: 10400 g in 1 sack

    Weighings to repeat
      repeat 1: herder 7, after sack 1 (byte 285): the empty sack was over 2000 g; 1990 g on the hook
      repeat 2: herder 7, after sack 1 (byte 420): the empty sack was over 2000 g; 12400 g on the hook
      repeat 3: herder 7, after sack 1 (byte 510): it never settled

    Empty sacks weighed
      2030 g, before any sack (byte 45)
    """
  expect_report(scale, expected, exit_code: 1)
}

test "a tare of up to 50 g is no empty sack, though a ruling may give one as light" with scenarios {
  var scale = Scale {}
  scale.tag(7)
  for (bare, load) in [(10, 12_410), (50, 9_450)] {
    scale.tare(bare)
    scale.hold(load)
    scale.hold(bare)
  }

  scale.tare(51)
  scale.hold_each([0, 7_051, 0])
  expected = """
    Receipt for herder 7
      repeat 2    9450 g -    40 g =  9410 g
      sack 1      7051 g -    51 g =  7000 g
      total: 16410 g in 2 sacks

    Rulings
      before: 7000 g in 1 sack
      repeat 2: now 9410 g for herder 7
      after: 16410 g in 2 sacks

    Weighings to repeat
      repeat 1: herder 7, before any sack (byte 105): no empty sack had been weighed; 12410 g on the hook

    Empty sacks weighed
      51 g, before any sack (byte 375)
    """
  expect_report(scale, expected, exit_code: 1, rulings: "repeat 2 empty 40\n")
}

test "tare under a topped-up sack hides no weight, and under an empty one weighs it"
    with scenarios {
  var scale = Scale {}
  scale.tag(7)
  scale.hold_each([0, 5_400])
  scale.hold_each([9_400, 9_410, 9_400], times: 1)
  scale.sack = 9_400
  scale.hold(9_400, 1)
  scale.hold(0)
  scale.sack = 0
  scale.hold_each([0, 650])
  scale.sack = 650
  scale.swing([200])
  scale.hold_each([0, 7_650, 0])
  expected = """
    Receipt for herder 7
      sack 1      7650 g -   650 g =  7000 g
      total: 7000 g in 1 sack

    Weighings to repeat
      repeat 1: herder 7, before any sack (byte 60): it settled at different weights without returning to empty

    Empty sacks weighed
      650 g, before any sack (byte 255)
    """
  expect_report(scale, expected, exit_code: 1)
}

test "clearing the tare before the hook rests leaves a sack full or empty" with scenarios {
  var scale = Scale {}
  scale.tag(7)
  scale.hold_each([0, 400])
  scale.swing([6_000])
  scale.hold(12_400)
  scale.swing([200, 20])
  scale.sack = 0
  scale.hold(0)
  scale.tare(400)
  scale.hold_each([0, 430])
  scale.swing([200, 20])
  scale.sack = 0
  scale.hold(0)
  expected = """
    Receipt for herder 7
      sack 1     12400 g -   400 g = 12000 g
      total: 12000 g in 1 sack

    Empty sacks weighed
      400 g, after sack 1 (byte 240)
      430 g, after sack 1 (byte 375)
    """
  expect_report(scale, expected, exit_code: 0)
}
