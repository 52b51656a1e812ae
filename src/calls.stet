// One connection's running calls, and what it has yet to send. Each call runs in a task of its own,
// and only the connection's task writes to the socket, so lines are never mixed.
import shared_state { Queue, SharedState, Tx, Visitor }
import tasks
import ./jobs { Job }
import ./rpc { Id, Refusal }

pub const max_calls = 8

// Calls pause while this many bytes are unsent, so a slow client only slows itself.
const max_backlog = 64 << 10

pub shared port Calls = SharedState<Board>

data Call { is_canceled: Bool = false }

pub type Board {
  // This is woken whenever a queue changes.
  changed: tasks.Notify,
  // A call is here from when it's accepted until its answer is in the outbox.
  running: Map<Id, Call> = Map(),
  to_start: Queue<Job> = Queue(),
  outbox: Queue<Frozen<Text>> = Queue(),
  backlog: Size = 0,
}
  claim @running.size <= max_calls

fn Board.visit_tables(edit self, edit visitor: Visitor) {
  @to_start.visit(edit visitor)
  @outbox.visit(edit visitor)
}

pub fn new() -> SharedState<Board> {
  shared_state.new(Board { changed: tasks.Notify.new().core_local() }, Board.visit_tables)
}

pub fn changed() -> tasks.Notify { shared_state.read(Calls, board => board.changed) }

pub fn is_running(id: Id) -> Bool { shared_state.read(Calls, board => board.running.has(id)) }

pub fn has_output() -> Bool {
  shared_state.read(Calls, board => not board.outbox.is_empty())
}

// Every call has been answered, and every answer has been taken.
pub fn is_idle() -> Bool {
  shared_state.read(Calls, board => board.running.is_empty() and board.outbox.is_empty())
}

pub fn start(job: Job) {
  shared_state.change(Calls, (board, tx) => {
    if board.running.size >= max_calls {
      fail Refusal { problem: :too_many_calls, message: "{max_calls} calls are already running" }
    }

    board.running[job.id] = Call {}
    board.to_start.push_back(job)
    tx.wake_all(board.changed)
  })
}

// Returns false if no such call is running. The call's job sees this before its next search.
pub fn cancel(id: Id) -> Bool {
  shared_state.change(Calls, (board, _) => {
    edit call = board.running.get(id) else return false
    call.is_canceled = true
    true
  })
}

pub fn is_canceled(id: Id) -> Bool {
  shared_state.read(
    Calls,
    board => board.running.get(id)?.is_canceled else panic("a job outlived its call"),
  )
}

pub fn next_job() -> tasks.Next<Job> {
  changed()
    .wait_for_item(() => shared_state.change(Calls, (board, _) => board.to_start.pop_front()))
}

fn Board.post(edit self, edit tx: Tx, line: Frozen<Text>) {
  @backlog += line.size
  @outbox.push_back(line)
  tx.wake_all(@changed)
}

// Waits for room in the outbox. The notice is only dropped if the connection ends first.
pub fn post_notice(take text: Text) {
  line = Frozen.of(text)
  if changed()
      .wait_until(forever, () => shared_state.read(Calls, board => board.backlog < max_backlog)) {
    shared_state.change(Calls, (board, tx) => board.post(edit tx, line))
  }
}

// This is one change, so that a client can use an id again as soon as it has seen the answer.
pub fn finish(id: Id, take answer: Text) {
  line = Frozen.of(answer)
  shared_state.change(Calls, (board, tx) => {
    board.running.swap_remove(id)
    board.post(edit tx, line)
  })
}

pub fn take_output() -> List<Frozen<Text>> {
  shared_state.change(Calls, (board, tx) => {
    var lines = List<Frozen<Text>>()
    while board.outbox.pop_front() is some(line) { lines.push(line) }
    board.backlog = 0
    tx.wake_all(board.changed)
    lines
  })
}
