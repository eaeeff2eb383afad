// What the server saves. Rows are held in memory, and each change is synced to a log on disk before
// the reply is sent.
import server/members
import server/private_rows { Private }
import server/saved_state
import server/store
import ./roles { Role }

// A form shows the message that follows each `where`.
pub type Name = Text
  where not it.is_blank() and it.char_count() <= 60, "Enter a name of up to 60 characters."

pub data Profile { name: Name }

// Every name is saved in one of these, by id, in a row that's private to its family.
pub type Profiles = store.Table<Text, Private<Profile>, store.InMemory, ProfileIndexes>

pub data ProfileIndexes { family: store.Index<Text> }

pub ProfileIndexes is store.Indexes<Text, Private<Profile>> {
  fn add_keys(edit self, _id: Text, profile: Private<Profile>) { @family.add(profile.owner) }
}

pub type State {
  pub families: Profiles = store.Table(),
  pub parents: Profiles = store.Table(),  // A parent's id is their account's.
}

pub State is store.Tables

pub const database = saved_state.Database<State>.new()

// Users sign in with an email address that they've shown is theirs. Their session is in a cookie.
pub const store_options: saved_state.Options = saved_state.Options {
  members: members.Options {
    token_transport: :cookie,
    names: :confirmed_emails,
    // So that a teacher who has moved to a new address can remove her old account.
    top_role: Role.teacher.rank(),
  },
}

pub State is saved_state.Stored {
  keeps_members = true
  keeps_jobs = true
  staff_role = Role.teacher.rank()  // An export that takes `Staff` is for the teacher alone.

  // This runs after every change, whatever made it. If a rule is broken, nothing is saved.
  fn rules(before: State, after: State, edit tx: saved_state.Tx) {
    State { families, parents } = after
    is_teacher = tx.role >= Role.teacher.rank()

    is_set_up_as_before = families.all_changes(before.families, (_, _, _) => false)
      and parents.all_changes(before.parents, (_, _, _) => false)
    kept_set_up =
      tx.keeps_rule("only the teacher sets up the studio", is_teacher or is_set_up_as_before)
    proved require kept_set_up
  }
}
