// What the server saves, and the rules that it follows. Rows are held in memory, and each change is
// synced to a log on disk before the reply is sent.
import server/members
import server/private_rows { Private }
import server/saved_state
import server/store
import ../share/rings { Ring }
import ../share/telescope_records { Nameplate }
import ./roles { Role }

// A form shows the message that follows each `where`.
pub type UserName = Text
  where not it.is_blank() and it.char_count() <= 100, "Enter a name of up to 100 characters."

// A ring's owner, and its number in their drawer.
pub type RingKey = (Text, Int)

pub data Telescope { nameplate: Nameplate }

pub data TelescopeIndexes { owner: store.Index<Text> }

pub TelescopeIndexes is store.Indexes<Text, Private<Telescope>> {
  fn add_keys(edit self, _id: Text, stored: Private<Telescope>) { @owner.add(stored.owner) }
}

// access.stet says who may look inside a private row.
pub type State {
  // By user id. Show these to others, and not email addresses.
  pub names: store.Table<Text, UserName> = store.Table(),
  pub rings: store.Table<RingKey, Private<Ring>> = store.Table(),

  // By owner. A tag is written on its ring, so a removed ring's number is never used again.
  pub last_numbers: store.Table<Text, Int> = store.Table(),

  pub telescopes: store.Table<Text, Private<Telescope>, store.InMemory, TelescopeIndexes> =
    store.Table(),
}

pub State is store.Tables

pub fn State.has_equipment(self, owner: Str) -> Bool {
  @rings.count_under(owner) > 0 or not @telescopes_of(owner).is_empty()
}

pub fn State.telescopes_of(self, owner: Str) -> List<Text> {
  @telescopes.all_with_key(it => it.owner, owner).keys()
}

pub const database = saved_state.Database<State>.new()

// Users sign in with an email address that they've shown is theirs. Their session is in a cookie.
pub const store_options: saved_state.Options = saved_state.Options {
  members: members.Options {
    token_transport: :cookie,
    names: :confirmed_emails,
    // So that an admin who leaves can be removed by another. Any admin can then demote or disable
    // the rest, so say that in your README.
    top_role: Role.admin.rank(),
  },
}

pub State is saved_state.Stored {
  keeps_members = true
  keeps_jobs = true
  staff_role = Role.technician.rank()  // The lowest rank for an export that takes `Staff`.

  // This runs after every change, whichever mutation, job or sign-up made it. If a rule is broken,
  // nothing is saved.
  fn rules(before: State, after: State, edit tx: saved_state.Tx) {
    // A new table won't compile until it's listed here. Give it a rule, or write `name: _`.
    State { names, rings, last_numbers: _, telescopes } = after

    only_own_name = names.all_changes(before.names, (member_id, _, _) => member_id == tx.user_id)
    tx.guard_rule(
      "only staff can set someone else's name",
      only_own_name or tx.role >= Role.technician.rank(),
    )

    is_technician = tx.role >= Role.technician.rank()
    only_technicians = rings.all_changes(before.rings, (_, _, _) => is_technician)
    tx.guard_rule("only technicians list, correct and remove rings", only_technicians)

    in_owners_drawer =
      rings.all_changes(before.rings, (key, _, ring) => { ring is none or ring?.owner == key.0 })
    tx.guard_rule("a ring is in its owner's drawer", in_owners_drawer)

    listed_by_technicians = telescopes.all_changes(before.telescopes, (_, old_row, new_row) => {
      is_technician or old_row?.owner == new_row?.owner
    })

    tx.guard_rule("only technicians list and remove telescopes", listed_by_technicians)
  }
}
