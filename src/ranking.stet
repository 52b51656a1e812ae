// Puts closures in order of the harm that they do.
import ./outcome { Finished, Outcome }

// How the drill went with one more lane closed, and how many that left with no way to a shelter.
pub data Trial { lane: Size, cut_off: Size, outcome: Outcome }

// Rank 1 is the worst closure. Closures that do the same harm share a rank.
pub data Ranked { rank: Size, lane: Size, cut_off: Size, finished: Finished }

pub data Ranking { ranked: List<Ranked>, cut_short: List<Trial> }

// The stranded come first, because leaving people out can make a drill end sooner. When room is
// short, as many are stranded whoever is cut off, so those come next.
data Harm is Ordered { stranded: Size, cut_off: Size, minutes: Size }

fn harm_of(cut_off: Size, finished: Finished) -> Harm {
  Harm { stranded: finished.stranded, cut_off, minutes: finished.minutes }
}

fn Ranked.harm(self) -> Harm { harm_of(@cut_off, @finished) }

fn Trial.harm(self) -> Harm? {
  if @outcome is :finished(finished) { harm_of(@cut_off, finished) } else { none }
}

pub fn rank(trials: [Trial]) -> Ranking {
  // Only a trial that finished is ranked, and with its own figures.
  claim every entry in result.ranked { trials.any(trial => is_ranked_as(trial, entry)) }

  // No trial is lost or counted twice.
  claim every trial in trials {
    if trial.outcome is :finished(_) { result.ranked.any(entry => is_ranked_as(trial, entry)) }
  }

  claim result.cut_short == trials.filter(trial => trial.outcome is :cut_short(_))
  claim result.ranked.size + result.cut_short.size == trials.size

  // A closure that strands more people ranks ahead, however quick its drill is, and so does one
  // that strands as many and cuts more off.
  claim every a in result.ranked, b in result.ranked {
    (a.rank < b.rank)
      == if a.finished.stranded != b.finished.stranded {
        a.finished.stranded > b.finished.stranded
      } else if a.cut_off != b.cut_off {
        a.cut_off > b.cut_off
      } else {
        a.finished.minutes > b.finished.minutes
      }
  }

  claim every i in 1..result.ranked.size { result.ranked[i - 1].rank <= result.ranked[i].rank }

  var ranked = List<Ranked>()
  for trial in trials {
    if trial.outcome is :finished(finished) {
      worse = count_worse(trials, harm_of(trial.cut_off, finished))
      ranked.push(Ranked { rank: 1 + worse, lane: trial.lane, cut_off: trial.cut_off, finished })
    }
  }

  ranked.sort_by(entry => entry.rank)
  prove every entry in ranked { entry.rank == 1 + count_worse(trials, entry.harm()) }
  prove every entry in ranked { trials.any(trial => is_ranked_as(trial, entry)) }

  // A rank counts the worse trials, and a worse trial has strictly fewer of those.
  prove every a in ranked, b in ranked { (a.rank < b.rank) == (a.harm() > b.harm()) } by {
    worse_has_fewer_ahead(trials, a.harm(), b.harm())
    worse_has_fewer_ahead(trials, b.harm(), a.harm())
  }

  Ranking { ranked, cut_short: trials.filter(trial => trial.outcome is :cut_short(_)) }
}

fn count_worse(trials: [Trial], than: Harm) -> Size {
  trials.count(trial => trial.harm() is some(harm) and harm > than)
}

spec fn is_ranked_as(trial: Trial, entry: Ranked) -> Bool {
  trial.lane == entry.lane
    and trial.cut_off == entry.cut_off
    and trial.outcome is :finished(finished)
    and finished == entry.finished
}

// Whatever is worse than `a` is worse than `b` too, and so is `a` itself if it's strictly worse.
proof fn worse_has_fewer_ahead(trials: [Trial], a: Harm, b: Harm) {
  require trials.size <= Size.max_items()
  claim if a >= b { count_worse(trials, a) <= count_worse(trials, b) }
  claim if a > b and trials.any(trial => trial.harm() is some(own) and own == a) {
    count_worse(trials, a) < count_worse(trials, b)
  }

  if trials.size > 0 { worse_has_fewer_ahead(trials[..trials.size - 1], a, b) }
}
