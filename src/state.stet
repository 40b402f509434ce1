// What the server saves. Rows are held in memory, and each change is synced to a log on disk before
// the reply is sent.
import server/private_rows { Private }
import server/saved_state
import server/store
import ./clearance
import ./plant { Plant }
import ./plant_rules
import ./proof_steps
import ./records {
  Deed, Entry, LogIndexes, Request, RequestIndexes, RequestKey, Warning, WarningIndexes, WarningKey,
}
import ./roles { Role }
import ./store_rules { first_logged, no_plant }

part saving

// A form shows the message that follows each `where`.
pub type UserName = Text
  where not it.is_blank() and it.char_count() <= 100, "Enter a name of up to 100 characters."

pub type State {
  // By user id. Show these to others, and not email addresses.
  pub names: store.Table<Text, UserName> = store.Table(),
  pub plants: store.Table<Text, Plant> = store.Table(),  // by id
  pub requests: store.Table<RequestKey, Private<Request>, store.InMemory, RequestIndexes> =
    store.Table(),

  // By plant, in order.
  pub log: store.Table<(Text, Int), Private<Entry>, store.InMemory, LogIndexes> = store.Table(),
  pub warnings: store.Table<WarningKey, Private<Warning>, store.InMemory, WarningIndexes> =
    store.Table(),
}

pub State is store.Tables

pub const database = saved_state.Database<State>.new()

pub State is saved_state.Stored {
  keeps_members = true
  keeps_jobs = true
  staff_role = Role.instructor.rank()  // The lowest rank for an export that takes `Staff`.

  // This runs after every change. Only the first rule that's broken is named, and the tests go by
  // that name.
  fn rules(before: State, after: State, edit tx: saved_state.Tx) {
    // A new table won't compile until it's listed here, so that its rules aren't forgotten.
    State { names: _, plants: _, requests: _, log: _, warnings: _ } = after

    store_rules.check_roles(before, after, edit tx)
    store_rules.check_locks(before, after, edit tx)
    store_rules.check_switches(before, after, edit tx)
    store_rules.check_clearances(before, after, edit tx)
    store_rules.check_records(before, after, edit tx)
    store_rules.check_warnings(before, after, edit tx)
    store_rules.check_readings(before, after, edit tx)
    store_rules.check_welds(before, after, edit tx)
    store_rules.check_daily_limits(before, after, edit tx)

    if not tx.skips_proof {
      proved require if before.is_valid() { after.is_valid() }
    }
  }

  fn invariants(before: State, after: State, edit checks: saved_state.Checks) {
    store_rules.check_rows(before, after, edit checks)

    // So a release starts only on valid rows. `rules` proves that no change makes them invalid.
    proved require if before.is_valid() and checks.have_passed() { after.is_valid() }
  }
}

// The store's rules can't tell which call made a change, so each of a trainee's claims this.
pub spec fn moves_no_switch(before: State, after: State, except: (Text, Int)?) -> Bool {
  every plant_id: Text {
    every id: Int {
      except == (plant_id, id)
        or after.plants.row(plant_id)?.circuit.off.has(id)
          == before.plants.row(plant_id)?.circuit.off.has(id)
    }
  }
}

pub spec fn State.is_valid(self) -> Bool {
  every id: Text {
    if @plants.row(id) is some(plant) { plant_rules.is_sound(plant) }
  }
}

pub proof fn new_state_is_valid() { claim State {}.is_valid() }
