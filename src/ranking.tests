import ./drill { CutShort }

fn finished(minutes: Size, stranded: Size) -> Outcome {
  :finished(Finished { minutes, sheltered: 100 - stranded, stranded })
}

fn cut_short(minutes_planned: Size, stranded: Size) -> Outcome {
  :cut_short(CutShort {
    reason: :out_of_time,
    minutes_planned,
    sheltered: 0,
    waiting: 100 - stranded,
    stranded,
  })
}

fn rank_in_order(outcomes: [Outcome]) -> Ranking {
  rank(List.filled_by(outcomes.size, lane => Trial { lane, cut_off: 0, outcome: outcomes[lane] }))
}

test "stranding anyone is worse than any delay, and ties keep their order and share a rank" {
  ranking = rank_in_order([
    finished(9, 0),
    finished(1_440, 0),
    finished(2, 1),
    finished(9, 0),
    finished(8, 0),
  ])
  expect ranking.ranked.map(entry => (entry.rank, entry.lane))
    == [(1, 2), (2, 1), (3, 0), (3, 3), (5, 4)]
}

test "a trial that was cut short has no rank, and takes none from the others" {
  ranking = rank_in_order([cut_short(99, 50), finished(5, 0), cut_short(0, 0)])
  expect ranking.ranked.map(entry => (entry.rank, entry.lane)) == [(1, 1)]
  expect ranking.cut_short.map(trial => trial.lane) == [0, 2]
}

expect rank([]) == Ranking { ranked: [], cut_short: [] }
