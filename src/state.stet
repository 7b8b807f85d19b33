// The stored data, and the rules that every change to it follows.
import server/saved_state { Tx }
import server/store
import ./records { Boiler, Entry }
import ./roles

pub type State {
  // By name and version. The last version applies.
  pub boilers: store.Table<(Text, Int), Entry<Boiler>> = store.Table(),
}

pub State is store.Tables

pub const database = saved_state.Database<State>.new()

pub State is saved_state.Stored {
  keeps_members = true

  fn rules(before: State, after: State, edit tx: Tx) {
    State { boilers } = after

    is_kept = boilers.all_old_rows(before.boilers, _ => false)
    kept_records = tx.keeps_rule("a record is never changed or erased", is_kept)
    proved require kept_records

    is_authorized =
      roles.may(tx.role, :set_up) or boilers.all_changes(before.boilers, (_, _, _) => false)
    kept_roles = tx.keeps_rule("only the right role adds a record", is_authorized)
    proved require kept_roles
  }
}

pub fn State.boiler(self, name: Str) -> Boiler? {
  @boilers.all().under(name).reversed().limit(1).values().first()?.record
}

pub fn State.boiler_names(self) -> List<Text> {
  var names = @boilers.all().keys().map(((name, _)) => name)
  names.dedup()
  names
}
