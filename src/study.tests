fn study_of(trial_count: Size) -> Study {
  sample = Sample { label: "T", measured: Reading { l: 50, a: 0, b: 0 } }
  new_study(
    "gray",
    List.filled(trial_count, Entry { sample }),
    List.filled(3, Judge { id: "1", name: "ann" }),
  )
}

test "a sheet has each trial twice and some identical pairs, all under different codes" {
  (trials, identical) = each((1, 4), (14, 4), (15, 5), (100, 33))
  study = study_of(trials)
  codes = Set.of(study.new_sheet().codes)
  expect study.identical_codes.size == identical
  expect study.new_sheet().codes.size == codes.size and codes.size == 2 * trials + identical
  expect study.trials.all(trial => codes.has(trial.code) and codes.has(trial.repeat_code))
  expect study.identical_codes.all(code => codes.has(code))
}

test "neither a card's place nor its code's size gives away an identical pair" {
  var places = Set<Int>(), ranks = Set<Int>()
  for _ in 0..200 {
    study = study_of(2)
    codes = study.new_sheet().codes
    places.add(codes.find(study.identical_codes[0]) else panic("it's on the sheet"))
    ranks.add(codes.count(code => code < study.identical_codes[0]))
  }

  expect places.size == 8 and ranks.size == 8
}

test "no two cards give each other away, by their places or by their codes" {
  // Each holds two cards, and where the first and the second were found.
  var places = Set<(Int, Int, Int, Int)>(), ranks = Set<(Int, Int, Int, Int)>()
  var last_digits = Set<(Int, Text)>()
  for _ in 0..1_000 {
    study = study_of(1)
    cards = study.trials.flat_map(trial => [trial.code, trial.repeat_code]) + study.identical_codes
    codes = study.new_sheet().codes
    place = cards.map(card => codes.find(card) else panic("it's on the sheet"))
    rank = cards.map(card => codes.count(code => code < card))
    for first, card in cards {
      last_digits.add((first, card.last_bytes(1)))
      for second in 0..first {
        places.add((first, second, place[first], place[second]))
        ranks.add((first, second, rank[first], rank[second]))
      }
    }
  }

  // Six cards make 15 pairs, and each can fall in 30 ways.
  expect places.size == 15 * 30 and ranks.size == 15 * 30
  expect last_digits.size == 6 * 10
}
