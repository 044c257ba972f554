import ./timeline { EmptyGrams, GrossGrams, Reading }

fn lost_and_paid(gross: GrossGrams, sack: EmptyGrams, percent: Percent) -> (Int, Int) {
  weighing = Weighing { position: 0, visit: 1, herder: 7, reading: Reading { gross, sack } }
  (deduction(weighing, percent), paid_grams(weighing, percent))
}

test lost_and_paid {
  12_400, 400, 0  => (0, 12_000)
  12_400, 400, 3  => (360, 11_640)
  5_409, 400, 5   => (250, 4_759)
  5_410, 400, 5   => (250, 4_760)
  5_411, 400, 5   => (251, 4_760)
  5_430, 400, 5   => (251, 4_779)
  1_400, 1_350, 1 => (0, 50)
  1_401, 1_350, 1 => (1, 50)
  401, 400, 30    => (0, 1)
  402, 400, 30    => (1, 1)
  109_998, 1, 30  => (32_999, 76_998)
}
