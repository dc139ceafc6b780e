// What the server saves, and the rules that it follows. Rows are held in memory, and each change is
// synced to a log on disk before the reply is sent.
import server/members
import server/private_rows { Private }
import server/saved_state
import server/store
import ../share/contact { Contact }
import ./funeral { Funeral }
import ./roles { Role }

pub data Profile { contact: Contact }

pub type State {
  // By user id. Show these to others, and not email addresses.
  pub profiles: store.Table<Text, Profile> = store.Table(),
  // By id, which is also the row's owner. Only access.stet can look inside one.
  pub funerals: store.Table<Text, Private<Funeral>> = store.Table(),
}

pub State is store.Tables

pub const database = saved_state.Database<State>.new()

// Users sign in with an email address that they've shown is theirs. Their session is in a cookie.
pub const store_options: saved_state.Options = saved_state.Options {
  members: members.Options {
    token_transport: :cookie,
    names: :confirmed_emails,
    // So that an admin who leaves can be removed by another. Any admin can then demote or disable
    // the rest, so say that in your README.
    top_role: Role.admin.rank(),
  },
}

pub State is saved_state.Stored {
  keeps_members = true
  keeps_jobs = true
  staff_role = Role.director.rank()  // The lowest rank for an export that takes `Staff`.

  // This runs after every change, whichever mutation, job or sign-up made it. If a rule is broken,
  // nothing is saved. To add a rule, copy one of these, and test it in state.tests.
  fn rules(before: State, after: State, edit tx: saved_state.Tx) {
    // A new table won't compile until it's listed here. Give it a rule, or write `name: _`.
    State { profiles, funerals } = after

    only_own_contact =
      profiles.all_changes(before.profiles, (member_id, _, _) => member_id == tx.user_id)
    tx.guard_rule(
      "only a director sets someone else's contact details",
      only_own_contact or tx.role >= Role.director.rank(),
    )

    is_director = tx.role >= Role.director.rank()
    directors_arrange = funerals.all_changes(before.funerals, (_, _, _) => is_director)
    tx.guard_rule("only a director arranges a funeral", directors_arrange)
  }
}
