// Plays out what people do with their cards, a minute at a time. NOTES.md has each minute's steps.
import ./cards { Cards }
import ./crowd { Crowd, people_at }
import ./neighborhood { Minutes }
import ./outcome { Census, CutShort, Finished, Outcome, Progress, StopReason }
import ./planned_drill
import ./positions { positions_where }
import ./scenario { Scenario, population, strands }
import ./signposts { Signpost }

pub type Rehearsal {
  pub readonly outcome: Outcome,
  pub readonly crowd: Crowd,
  pub readonly timeline: List<Census>,
  // For each lane, one for each person whom it kept waiting in each minute.
  pub readonly minutes_lost: List<Size>,
}
  claim describes(@outcome, @crowd)
  claim @timeline.size == @crowd.minute + 1
  claim every minute, census in @timeline { counts_everyone(census, minute, @crowd.scenario) }

// The outcome's figures are this crowd's, and count everyone once. It's finished exactly when
// they're all sheltered or stranded, and then it strands only those whom no plan could shelter.
spec fn describes(outcome: Outcome, crowd: Crowd) -> Bool {
  sheltered = people_at(crowd.parties, :sheltered)
  stranded = people_at(crowd.parties, :stranded)
  waiting = population(crowd.scenario) - sheltered - stranded
  match outcome {
    :finished(whole) => whole.minutes == crowd.minute
      and whole.sheltered == sheltered
      and whole.stranded == stranded
      and waiting == 0
      and strands(crowd.scenario, stranded)
    :cut_short(part) => part.minutes_planned == crowd.minute
      and part.sheltered == sheltered
      and part.stranded == stranded
      and part.waiting == waiting
      and waiting > 0
  }
}

spec fn counts_everyone(census: Census, minute: Int, scenario: Scenario) -> Bool {
  census.minute == minute
    and census.waiting + census.walking + census.sheltered + census.stranded == population(scenario)
}

// All that an outcome says of its scenario and cards, once the crowd behind it has been dropped.
pub spec fn is_true_of(outcome: Outcome, scenario: Scenario, cards: Cards) -> Bool {
  opaque
  any crowd: Crowd {
    identical(crowd.scenario, scenario)
      and identical(crowd.cards, cards)
      and describes(outcome, crowd)
  }
}

// A finished rehearsal strands exactly as many as the finished plan, and never ends sooner.
pub proof fn never_beats_the_plan(
  scenario: Scenario,
  cards: Cards,
  rehearsed: Finished,
  planned: Finished,
) {
  require is_true_of(:finished(rehearsed), scenario, cards)
  require planned_drill.is_true_of(:finished(planned), scenario)
  claim rehearsed.stranded == planned.stranded and rehearsed.minutes >= planned.minutes

  prove every people: Crowd {
    if identical(people.scenario, scenario) and describes(:finished(rehearsed), people) {
      rehearsed.stranded == planned.stranded and rehearsed.minutes >= planned.minutes
    }
  } by {
    // Both shelter the same number, and no plan could do that a minute before this one does.
    if rehearsed.minutes < planned.minutes {
      crowd.never_gets_ahead(people, planned.minutes - 1, planned.sheltered)
    }
  }
}

// `announce` is called after each minute, and `interruption` is asked before the next.
pub fn run(
  scenario: Scenario,
  cards: Cards,
  time_limit: Minutes,
  announce: fn(Progress),
  interruption: fn() -> StopReason?,
) -> Rehearsal {
  claim identical(result.crowd.scenario, scenario) and identical(result.crowd.cards, cards)
  claim is_true_of(result.outcome, scenario, cards)

  // It ends in the first minute that it can, and keeps to its time limit.
  claim every census in result.timeline[..result.crowd.minute] {
    census.waiting + census.walking > 0
  }

  claim result.crowd.minute <= time_limit

  var crowd = Crowd(scenario, cards), marshal = Marshal(scenario, cards), timeline = List<Census>()
  loop {
    invariant timeline.size == crowd.minute and crowd.minute <= time_limit

    marshal.play_minute(edit crowd)
    census = crowd.census()
    timeline.push(census)

    Census { minute, sheltered, stranded, .. } = census
    remaining = census.waiting + census.walking
    announce(Progress { minute, sheltered, remaining, stranded })
    outcome: Outcome = if remaining == 0 {
      // Only a bug in the signposts could strand someone who can still reach room.
      if stranded != scenario.stranded() { panic("the rehearsal stranded the wrong number") }
      :finished(Finished { minutes: minute, sheltered, stranded })
    } else {
      stop_reason: StopReason? = if minute == time_limit { :out_of_time } else { interruption() }
      reason = stop_reason else {
        crowd.begin_next_minute()
        continue
      }

      :cut_short(CutShort {
        reason,
        minutes_planned: minute,
        sheltered,
        waiting: remaining,
        stranded,
      })
    }

    return Rehearsal { outcome, crowd, timeline, minutes_lost: marshal.minutes_lost }
  }
}

data Turn { party: Size, lane: Size }

// Decides who goes first, and which way the diverted go.
type Marshal {
  // The parties that are waiting for a lane, wherever they are, in the order that they may go.
  line: List<Turn> = [],
  // The signposts lead to these shelters.
  with_room: List<Size> = [],
  signposts: List<Signpost?>,
  // The signposts to each shelter that's a card's backup, until it's full.
  to_backups: Map<Size, List<Signpost?>>,
  minutes_lost: List<Size>,
}

fn Marshal.new(scenario: Scenario, cards: Cards) -> Marshal {
  backups = Set.of(cards.filter_map(card => card?.backup)).keys()
  Marshal {
    signposts: List.filled(scenario.neighborhood.places.size, none),
    to_backups: Map.of(backups, backup => (backup, signposts.toward(scenario, [backup]))),
    minutes_lost: List.filled(scenario.neighborhood.lanes.size, 0),
  }
}

// The four steps are those in NOTES.md. Closures don't change and shelters never empty, so until a
// shelter fills, the first three can only affect those who have just reached a place.
fn Marshal.play_minute(edit self, edit crowd: Crowd) {
  var newcomers = crowd.newcomers()
  divert_the_blocked(edit crowd, newcomers)
  @fill_shelters(edit crowd, edit newcomers)
  @choose_lanes(edit crowd, edit newcomers)
  @fill_lanes(edit crowd)
}

// Step 1.
fn divert_the_blocked(edit crowd: Crowd, newcomers: [Size]) {
  for party in newcomers { crowd.divert_if_blocked(party) }
}

// Step 2. Each party seeks shelter where it stands, unless it's bound for a backup elsewhere. If
// that fills a backup, everyone gets another turn, since some may stand at a shelter that has room.
fn Marshal.fill_shelters(edit self, edit crowd: Crowd, edit newcomers: [Size]) {
  put_in_order(edit newcomers, crowd)
  var seekers = copy newcomers
  loop {
    for party in seekers {
      if crowd.can_act(party) and @next_to_backup(crowd, party) is none {
        crowd.seek_shelter(party)
      }
    }

    if not @forget_full_backups(crowd) { return }
    seekers = @parties_in_line() + newcomers
  }
}

// Step 3. Each party that's still outside gets in line for its next lane, or is stranded. If a
// shelter has filled, those who were in line choose again, and keep their order.
fn Marshal.choose_lanes(edit self, edit crowd: Crowd, edit newcomers: [Size]) {
  put_in_order(edit newcomers, crowd)  // Those who were turned away have lost a card's precedence.
  var choosers = copy newcomers
  if @update_signposts(crowd) {
    choosers = @parties_in_line() + newcomers
    @line.clear()
  }

  for party in choosers {
    if not crowd.can_act(party) { continue }
    match @next_lane(crowd, party) {
      some(lane) => @line.push(Turn { party, lane })
      none => crowd.strand(party)
    }
  }
}

// Step 4. Those who don't fit stay in line.
fn Marshal.fill_lanes(edit self, edit crowd: Crowd) {
  var still_waiting = 0
  for i in 0..@line.size {
    turn = @line[i]
    waiting = crowd.enter(turn.party, turn.lane)
    @minutes_lost[turn.lane] += waiting
    if waiting > 0 {
      @line[still_waiting] = turn
      still_waiting += 1
    }
  }

  @line.truncate(still_waiting)
}

fn Marshal.parties_in_line(self) -> List<Size> { @line.map(turn => turn.party) }

// Those whose backup is full or cut off make for the nearest room, so that nobody is stranded while
// they can still reach some.
fn Marshal.next_lane(self, crowd: Crowd, party: Size) -> Size? {
  crowd.next_on_card(party)
    else @next_to_backup(crowd, party)
    else @signposts[crowd.parties[party].place]?.lane
}

// Returns none if the party isn't bound for a backup, or is at it.
fn Marshal.next_to_backup(self, crowd: Crowd, number: Size) -> Size? {
  toward = try @to_backups.get(try crowd.backup_of(number))
  toward[crowd.parties[number].place]?.lane
}

// Returns whether any had filled.
fn Marshal.forget_full_backups(edit self, crowd: Crowd) -> Bool {
  count = @to_backups.size
  @to_backups.retain((backup, _) => crowd.room_at(backup) > 0)
  @to_backups.size < count
}

// Orders parties that reached their places in the same minute: by home block, and then with those
// who are still on their card first. The last tie, between a lane's two ends, can't arise: one
// block's card never takes a lane both ways, and its diverted people all follow the same signposts
// in any one minute.
fn put_in_order(edit parties: [Size], crowd: Crowd) {
  // The two keys share an Int for speed. With a tuple, a rehearsal in which everyone walks alone
  // does half as much work again.
  parties.sort_by_int(number => {
    party = crowd.parties[number]
    2 * party.home + if party.is_diverted { 1 } else { 0 }
  })
}

// Returns whether they changed.
fn Marshal.update_signposts(edit self, crowd: Crowd) -> Bool {
  with_room = positions_where(crowd.guests.size, place => crowd.room_at(place) > 0)
  if with_room == @with_room { return false }

  @signposts = signposts.toward(crowd.scenario, with_room)
  @with_room = with_room
  true
}
