// Puts closures in order of the harm that they do.
import ./drill { Finished, Outcome }

// How the drill went with one more lane closed.
pub data Trial { lane: Size, outcome: Outcome }

// Rank 1 is the worst closure. Closures that do the same harm share a rank.
pub data Ranked { rank: Size, lane: Size, finished: Finished }

pub data Ranking { ranked: List<Ranked>, cut_short: List<Trial> }

// The stranded come first, because leaving people out can make a drill end sooner.
fn is_worse(a: Finished, b: Finished) -> Bool { (a.stranded, a.minutes) > (b.stranded, b.minutes) }

pub fn rank(trials: [Trial]) -> Ranking {
  // Only a trial that finished is ranked, and with its own figures.
  claim every entry in result.ranked { trials.any(trial => is_ranked_as(trial, entry)) }

  // No trial is lost or counted twice.
  claim every trial in trials {
    if trial.outcome is :finished(_) { result.ranked.any(entry => is_ranked_as(trial, entry)) }
  }

  claim result.cut_short == trials.filter(trial => trial.outcome is :cut_short(_))
  claim result.ranked.size + result.cut_short.size == trials.size

  // A closure that strands more people ranks ahead, however quick its drill is.
  claim every a in result.ranked, b in result.ranked {
    if a.finished.stranded == b.finished.stranded {
      (a.rank < b.rank) == (a.finished.minutes > b.finished.minutes)
    } else {
      (a.rank < b.rank) == (a.finished.stranded > b.finished.stranded)
    }
  }

  claim every i in 1..result.ranked.size { result.ranked[i - 1].rank <= result.ranked[i].rank }

  var ranked = List<Ranked>()
  for trial in trials {
    if trial.outcome is :finished(finished) {
      ranked.push(Ranked { rank: 1 + count_worse(trials, finished), lane: trial.lane, finished })
    }
  }

  ranked.sort_by(entry => entry.rank)
  prove every entry in ranked { entry.rank == 1 + count_worse(trials, entry.finished) }

  // A rank counts the worse trials, and a worse trial has strictly fewer of those.
  prove every a in ranked, b in ranked {
    (a.rank < b.rank) == is_worse(a.finished, b.finished)
  } by {
    worse_has_fewer_ahead(trials, a.finished, b.finished)
    worse_has_fewer_ahead(trials, b.finished, a.finished)
  }

  Ranking { ranked, cut_short: trials.filter(trial => trial.outcome is :cut_short(_)) }
}

fn count_worse(trials: [Trial], than: Finished) -> Size {
  trials.count(trial => trial.outcome is :finished(other) and is_worse(other, than))
}

spec fn is_ranked_as(trial: Trial, entry: Ranked) -> Bool {
  trial.lane == entry.lane and trial.outcome is :finished(finished) and finished == entry.finished
}

// Whatever is worse than `a` is worse than `b` too, and so is `a` itself if it's strictly worse.
proof fn worse_has_fewer_ahead(trials: [Trial], a: Finished, b: Finished) {
  require trials.size <= Size.max_items()
  claim if not is_worse(b, a) { count_worse(trials, a) <= count_worse(trials, b) }
  claim if is_worse(a, b) and trials.any(trial => trial.outcome is :finished(own) and own == a) {
    count_worse(trials, a) < count_worse(trials, b)
  }

  if trials.size > 0 { worse_has_fewer_ahead(trials[..trials.size - 1], a, b) }
}
