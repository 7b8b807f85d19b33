// Supplying the permit, and revising it.
import error
import json { Json }
import server/http { Request, Response, SignedIn }
import server/verbs { Verbs }
import ../access
import ../calendar { Hour }
import ../permit { Permit }
import ../records { Entry, Numbered }
import ../state { database }

const max_revisions = 1_000

pub fn add_routes(edit router: http.Router<Text>) {
  router.read("GET /permits", list)
  router.write("POST /permits", add)
}

data Permits is Json { permits: List<Numbered<Permit>> }

fn list(_: SignedIn<Text>, request: Request) -> Permits {
  database.read(request, state => {
    Permits { permits: state.permits.all().map(row => row.value().numbered(row.key())) }
  })
}

fn add(caller: SignedIn<Text>, request: Request, record: Permit) -> Response {
  database.write(request, caller, (state, tx) => {
    entry = Entry { record, recorded: access.authorize(tx, :set_up) }
    number = state.permits.size() + 1
    if number == 1 and record.from is not none {
      fail error.conflict(
        "the first permit covers every month, so it can't have a `from`",
        code: "first_permit",
      )
    }

    if record.from is none
        and state.supplied_revisions() is some(revisions)
        and revisions.in_force(Hour.containing(tx.now).month()).permit.from is not none {
      fail error.conflict(
        "a revision with a `from` has begun, so a new one needs a `from` too",
        code: "needs_from",
      )
    }

    if number > max_revisions {
      fail error.conflict("a permit has at most {max_revisions} revisions", code: "too_many")
    }

    state.permits.insert(number, entry)
    http.json_of(201, entry.numbered(number))
  })
}
