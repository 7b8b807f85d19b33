// For routes that total the whole plant, which can take seconds if it's large and its data is poor.
import error
import server/http { Request }
import ../calendar { Hour }
import ../state { database, State }

pub const options = http.Options { cpu: 30s }

// An answer that was worked out before a change, since a change holds up every other writer, and is
// stopped after a second.
pub type Prepared<T> { edition: Int, now: Hour, answer: T? }

// If `work` refuses, there's no answer. The change then meets the same refusal itself, after it has
// checked the caller's role and whether the request is a repeat.
pub fn prepare<T: Copy + Owned>(
  request: Request,
  work: pure fn(State, Hour) -> T fails error.Error,
) -> Prepared<T> {
  now = Hour.containing(Clock.now())
  database.read(request, state => {
    answer = some(work(state, now)) catch _ { none }
    Prepared { edition: state.edition, now, answer }
  })
}

// Returns none if anything has been saved since the answer was worked out, or another hour has
// ended.
pub fn Prepared.if_current(take self, state: State, now: Hour) -> T? {
  if @edition == state.edition and @now == now { take @answer } else { none }
}

test "an answer is used only for the records and the hour that it was worked out from" {
  prepared = Prepared { edition: 0, now: 7, answer: some(1) }
  var state = State()
  expect prepared.if_current(state, 7) == 1
  expect prepared.if_current(state, 8) is none
  state.edition = 1
  expect prepared.if_current(state, 7) is none
}
