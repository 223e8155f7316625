// The stored data. Rows are kept in memory, and each change is synced to disk before its response
// is sent.
import error
import server/saved_state { Tx }
import server/store
import ./access

// A name has one spelling, and is safe in a URL's path.
pub type Name = Text
  where is_name(it), "must be 1 to 64 of a-z, 0-9, '.', '-' and '_', and start with a-z or 0-9"

fn is_name(text: Str) -> Bool {
  text.size <= 64
    and text.get(0) is some('a'..='z' | '0'..='9')
    and text.bytes.all(byte => byte is 'a'..='z' | '0'..='9' | '.' | '-' | '_')
}

// A person with no token can't sign in.
pub data Person { is_auditor: Bool, token_hash: Text? }

pub data PersonIndexes { token_hash: store.Index<Text> }

pub PersonIndexes is store.Indexes<Text, Person> {
  fn add_keys(edit self, _name: Text, person: Person) {
    if person.token_hash is some(hash) { @token_hash.add_unique(hash) }
  }
}

pub type State {
  pub people: store.Table<Text, Person, store.InMemory, PersonIndexes> = store.Table(),
}

pub State is store.Tables

pub const database = saved_state.Database<State>.new()

pub fn State.check_person(self, name: Str) {
  if not @people.has(name) { fail error.not_found("nobody has that name") }
}

pub State is saved_state.Stored {
  fn check_caller(self, user: saved_state.AppUser, _now: Moment) {
    access.check_still_signed_in(self, user)
  }

  // This runs after every change, whichever route made it. If a rule is broken, nothing is saved.
  fn rules(before: State, after: State, edit tx: Tx) {
    // A new table won't compile until it's listed here.
    State { people } = after

    is_setup_unchanged = people.all_changes(before.people, (_, _, _) => false)
    tx.guard_rule(
      "only an administrator changes the setup",
      tx.role == access.administrator_role or is_setup_unchanged,
    )
  }
}
