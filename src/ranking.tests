import ./runs { finished, out_of_time }

fn rank_in_order(outcomes: [Outcome]) -> Ranking {
  rank(List.filled_by(outcomes.size, lane => Trial { lane, cut_off: 0, outcome: outcomes[lane] }))
}

test "stranding anyone is worse than any delay, and ties keep their order and share a rank" {
  ranking = rank_in_order([
    finished(9, 100, 0),
    finished(1_440, 100, 0),
    finished(2, 99, 1),
    finished(9, 100, 0),
    finished(8, 100, 0),
  ])
  expect ranking.ranked.map(entry => (entry.rank, entry.lane))
    == [(1, 2), (2, 1), (3, 0), (3, 3), (5, 4)]
}

test "a trial that was cut short has no rank, and takes none from the others" {
  ranking = rank_in_order([
    out_of_time(99, sheltered: 0, waiting: 50, stranded: 50),
    finished(5, 100, 0),
    out_of_time(0, sheltered: 0, waiting: 100, stranded: 0),
  ])
  expect ranking.ranked.map(entry => (entry.rank, entry.lane)) == [(1, 1)]
  expect ranking.cut_short.map(trial => trial.lane) == [0, 2]
}

expect rank([]) == Ranking { ranked: [], cut_short: [] }
