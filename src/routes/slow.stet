// For routes that total the whole plant, which can take seconds if it's large and its data is poor.
import error
import server/http { Request, Response, SignedIn }
import server/slots
import ../access
import ../calendar { Hour }
import ../roles { Duty }
import ../state { database, State }

pub const options = http.Options { cpu: 30s }

// This leaves a third of a request's 30 s for its own work.
const max_wait = 20s

// Runs one write at a time, from its `prepare` to the end of its change. The role is checked first,
// so that someone who can't make such a write can't hold one up either.
pub fn in_turn(
  caller: SignedIn<Text>,
  duty: Duty,
  write: fn() -> Response fails error.Error,
) -> Response {
  claim before slots.run_when_free { roles.may(caller.role, duty) } except [write]

  // A write that never got its turn is never answered as if it had.
  claim if succeeds { slots.run_when_free<Response> returned some(_) }

  access.check_role(caller.role, duty)
  slots.run_when_free("slow writes", () => 1, max_wait, write)
    else fail error.new(429, "other plans or reports are ahead, so try again", code: "busy")
}

// An answer that was worked out before a change, since a change holds up every other writer.
pub type Prepared<T> { edition: Int, now: Hour, answer: T? }

// If `work` refuses, there's no answer. The change then meets the same refusal itself, after it has
// checked whether the request is a repeat.
pub fn prepare<T: Copy + Owned>(
  request: Request,
  work: pure fn(State, Hour) -> T fails error.Error,
) -> Prepared<T> {
  now = Hour.containing(Clock.now())
  database.read(request, state => {
    answer = some(work(state, now)) catch _ { none }
    Prepared { edition: state.edition, now, answer }
  })
}

// Returns none if anything has been saved since the answer was worked out, or another hour has
// ended.
pub fn Prepared.if_current(take self, state: State, now: Hour) -> T? {
  if @edition == state.edition and @now == now { take @answer } else { none }
}

test "an answer is used only for the records and the hour that it was worked out from" {
  prepared = Prepared { edition: 0, now: 7, answer: some(1) }
  var state = State()
  expect prepared.if_current(state, 7) == 1
  expect prepared.if_current(state, 8) is none
  state.edition = 1
  expect prepared.if_current(state, 7) is none
}
