// What the server saves, and the rules that it follows. Rows are held in memory, and each change is
// synced to a log on disk before the reply is sent.
import server/members
import server/saved_state
import server/store
import ../share/network { Network, Sensor, Station, Volcano, observatory }
import ./roles { Role }

// A form shows the message that follows each `where`.
pub type UserName = Text
  where not it.is_blank() and it.char_count() <= 100, "Enter a name of up to 100 characters."

// Everyone who is signed in may see all of these rows, so none is private.
pub type State {
  // By user id. Show these to others, and not email addresses.
  pub names: store.Table<Text, UserName> = store.Table(),

  // The rest are by id.
  pub volcanoes: store.Table<Text, Volcano> = store.Table(),
  pub stations: store.Table<Text, Station> = store.Table(),
  pub sensors: store.Table<Text, Sensor> = store.Table(),
}

pub State is store.Tables

pub fn State.network(self) -> Network {
  Network {
    volcanoes: @volcanoes.all().to_map(),
    stations: @stations.all().to_map(),
    sensors: @sensors.all().to_map(),
  }
}

pub const database = saved_state.Database<State>.new()

// Users sign in with an email address that they've shown is theirs. Their session is in a cookie.
pub const store_options: saved_state.Options = saved_state.Options {
  members: members.Options {
    token_transport: :cookie,
    names: :confirmed_emails,
    // So that an admin who leaves can be removed by another. Any admin can then demote or disable
    // the rest, so say that in your README.
    top_role: Role.admin.rank(),
  },
}

pub State is saved_state.Stored {
  keeps_members = true
  keeps_jobs = true
  staff_role = Role.scientist.rank()  // The lowest rank for an export that takes `Staff`.

  // This runs after every change, whichever mutation, job or sign-up made it. If a rule is broken,
  // nothing is saved. state.tests breaks each on purpose.
  fn rules(before: State, after: State, edit tx: saved_state.Tx) {
    // A new table won't compile until it's listed here. Give it a rule, or write `name: _`.
    State { names, volcanoes, stations, sensors } = after

    only_own_name = names.all_changes(before.names, (member_id, _, _) => member_id == tx.user_id)
    tx.guard_rule(
      "only staff can set someone else's name",
      only_own_name or tx.role >= Role.scientist.rank(),
    )

    is_same_network = volcanoes.all_changes(before.volcanoes, (_, _, _) => false)
      and stations.all_changes(before.stations, (_, _, _) => false)
      and sensors.all_changes(before.sensors, (_, _, _) => false)
    tx.guard_rule(
      "only a duty scientist edits the network",
      is_same_network or tx.role >= Role.scientist.rank(),
    )
  }

  fn invariants(_before: State, after: State, edit checks: saved_state.Checks) {
    checks.guard_rule("links and sensors name only what's listed", after.network().is_complete())
  }
}
