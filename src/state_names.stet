// What a name may be, and the refusals for one that's taken, unknown or a leaver's.
part of state

import error

// A name has one spelling, and is safe in a URL's path.
pub type Name = Text
  where is_name(it), "must be 1 to 64 of a-z, 0-9, '.', '-' and '_', and start with a-z or 0-9"

fn is_name(text: Str) -> Bool {
  text.size <= 64
    and text.get(0) is some('a'..='z' | '0'..='9')
    and text.bytes.all(byte => byte is 'a'..='z' | '0'..='9' | '.' | '-' | '_')
}

// People and groups share one set of names.
pub fn State.check_name_is_free(self, name: Str) {
  if @people.has(name) or @groups.has(name) {
    fail error.conflict("a person or a group has that name", code: "name_taken")
  }
}

pub fn State.check_party(self, name: Str) {
  if not (@people.has(name) or @groups.has(name)) {
    fail error.not_found("no person or group has that name")
  }
}

pub fn State.check_group(self, name: Str) {
  if not @groups.has(name) { fail error.not_found("no group has that name") }
}

pub fn State.check_entitlement(self, name: Str) {
  if not @entitlements.has(name) { fail error.not_found("no entitlement has that name") }
}

pub fn State.check_person(self, name: Str) {
  if not @people.has(name) { fail error.not_found("nobody has that name") }
}

pub fn State.has_left(self, name: Text) -> Bool { @people.get(name)?.left_at is not none }

pub fn State.check_has_not_left(self, name: Text) {
  if @has_left(name) {
    fail error.conflict("that person has left", code: "has_left")
  }
}
