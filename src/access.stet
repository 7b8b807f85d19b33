// The check that every write to the plant's records begins with.
import error
import server/saved_state { Tx }
import ./records { Stamp }
import ./roles { Duty }

// Returns the stamp for what the caller records, or fails with 403 if it isn't their job.
pub fn authorize(tx: Tx, duty: Duty) -> Stamp {
  claim succeeds == roles.may(tx.role, duty)

  check_role(tx.role, duty)
  member = tx.members.get(tx.user_id) else panic("a signed-in caller is a member")
  Stamp { by: member.name, at: tx.now }
}

pub fn check_role(rank: Int, duty: Duty) {
  claim succeeds == roles.may(rank, duty)

  if not roles.may(rank, duty) {
    fail error.forbidden("your role can't do that", code: "not_allowed")
  }
}
