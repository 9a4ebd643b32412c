fn planned(trial_count: Size) -> Study {
  sample = Sample { label: "T", measured: Reading { l: 50, a: 0, b: 0 } }
  plan(
    "gray",
    List.filled(trial_count, Entry { sample }),
    List.filled(3, Judge { id: "1", name: "ann" }),
  )
}

test "a sheet has each trial twice and some identical pairs, all under different codes" {
  (trials, identical) = each((1, 4), (14, 4), (15, 5), (100, 33))
  study = planned(trials)
  codes = Set.of(study.new_sheet().codes)
  expect study.identical_codes.size == identical
  expect study.new_sheet().codes.size == codes.size and codes.size == 2 * trials + identical
  expect study.trials.all(trial => codes.has(trial.code) and codes.has(trial.repeat_code))
  expect study.identical_codes.all(code => codes.has(code))
}

test "neither a card's place nor its code's size gives away an identical pair" {
  var places = Set<Int>(), ranks = Set<Int>()
  for _ in 0..200 {
    study = planned(2)
    codes = study.new_sheet().codes
    places.add(codes.find(study.identical_codes[0]) else panic("it's on the sheet"))
    ranks.add(codes.count(code => code < study.identical_codes[0]))
  }

  expect places.size == 8 and ranks.size == 8
}
