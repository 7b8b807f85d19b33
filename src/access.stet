// Who may do what.
import server/saved_state { Tx }
import ./records { Stamp }

pub fn stamp(tx: Tx) -> Stamp {
  member = tx.members.get(tx.user_id) else panic("a signed-in caller is a member")
  Stamp { by: member.name, at: tx.now }
}
