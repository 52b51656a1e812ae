// What plans and rehearsals both tell: where everyone is in each minute, and how it all ended.
import json { Json }

pub type StopReason = out_of_time | canceled | shutting_down

pub data Finished { minutes: Size, sheltered: Size, stranded: Size }

// It has no field named `minutes`, so that a client can't take its time for a finishing time.
pub data CutShort {
  reason: StopReason,
  minutes_planned: Size,
  sheltered: Size,
  waiting: Size,
  stranded: Size,
}

pub type Outcome = finished(Finished) | cut_short(CutShort)
pub Outcome is Json { tag = :member("status") }

// While planning, `sheltered` is the most that any plan could shelter by this minute.
pub data Progress { minute: Size, sheltered: Size, remaining: Size, stranded: Size }

// Every person is in exactly one of the four counts.
pub data Census is Json {
  minute: Size,
  waiting: Size,
  walking: Size,
  sheltered: Size,
  stranded: Size,
}
