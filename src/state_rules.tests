// These tests break each rule in `State.rules` on purpose. The routes never do, so nothing else
// would notice if a rule were weakened or removed.
import ./samples { hour }

fn grant_of(entitlement: Str, holder: Str, made: Stamp, until: Int = 9) -> Grant {
  Grant { entitlement, holder, may_delegate: true, made, expires_at: hour(until) }
}

// Olga owns three duties, of which "order" and "pay" conflict. She has granted "pay" and "audit" to
// the team, which Ann is in, and "order" to Cy. Ann has passed "pay" on to Bo. Lee has left.
fn company() -> State {
  var state = State(), tx = saved_state.fake_tx("olga", hour(1))
  stamp = state.begin_change(tx, hour(0))
  for name in ["olga", "ann", "bo", "cy"] {
    state.people.insert(name, Person { is_auditor: false, token_hash: none })
  }

  state.people.insert("lee", Person { is_auditor: false, token_hash: none, left_at: stamp.at })
  for duty in ["order", "pay", "audit"] {
    history.begin_tenure(edit state.ownerships, "olga", duty, stamp)
  }

  history.begin_tenure(edit state.conflicts, "order", "pay", stamp)
  history.begin_tenure(edit state.memberships, "ann", "team", stamp)
  state.grants.insert("root", grant_of("pay", "team", stamp))
  state.grants.insert("audit", grant_of("audit", "team", stamp))
  state.grants.insert("order", grant_of("order", "cy", stamp))
  state.grants.insert("leaf", grant_of("pay", "bo", Stamp { by: "ann", at: stamp.at }))
  state
}

// Returns the name of the rule that this edit breaks, or "" if there's none.
fn broken_by(user: Str, make_edit: fn(edit State, Stamp)) -> Text {
  role = if user == "admin:root" { access.administrator_role } else { access.employee_role }
  before = company()
  var after = copy before, tx = saved_state.fake_tx(user, hour(2), role)
  stamp = after.begin_change(tx, hour(0))
  make_edit(edit after, stamp)
  saved_state.run_rules(before, after, edit tx)
  tx.broken_rule.map(rule => rule.text()) else ""
}

fn cut(edit state: State, id: Str, made: Stamp, ends_at: Moment) {
  expect state.grants.update(id, grant => grant.cuts.push(Cut { made, ends_at, cause: :revoked }))
}

test "only an administrator changes the directory" {
  for (user, rule) in [
    ("admin:root", ""),
    ("olga", "only an administrator changes the directory"),
  ] {
    expect broken_by(user, (state, _) => state.people.remove("cy")) == rule
    expect broken_by(user, (state, created) => state.groups.insert("new", Group { created }))
      == rule
    expect broken_by(user, (state, created) => {
      state.entitlements.insert("new", Entitlement { description: "", created })
    }) == rule

    expect broken_by(user, (state, stamp) => {
      history.begin_tenure(edit state.ownerships, "bo", "pay", stamp)
    }) == rule

    expect broken_by(user, (state, stamp) => {
      history.begin_tenure(edit state.memberships, "bo", "team", stamp)
    }) == rule

    expect broken_by(user, (state, stamp) => duties.withdraw(edit state, "order", "pay", stamp))
      == rule
  }
}

test "the past never changes" {
  rule = "the past never changes"
  expect broken_by("ann", (state, stamp) => cut(edit state, "leaf", stamp, stamp.at)) == ""
  expect broken_by("ann", (state, stamp) => cut(edit state, "leaf", stamp, hour(1))) == rule
  expect broken_by("ann", (state, stamp) => cut(edit state, "leaf", stamp, hour(10))) == rule
  expect broken_by("ann", (state, _) => state.grants.remove("leaf")) == rule
  expect broken_by("admin:root", (state, _) => state.conflicts.clear()) == rule
  expect broken_by("admin:root", (state, stamp) => {
    history.begin_tenure(edit state.memberships, "bo", "team", Stamp { ..stamp, at: hour(1) })
  }) == rule

  expect broken_by("bo", (state, stamp) => {
    state.grants.insert("forged", grant_of("pay", "bo", Stamp { ..stamp, by: "olga" }))
  }) == rule
}

test "a change that takes no date of its own can't edit the history" {
  before = company()
  stamp = Stamp { by: "admin:root", at: before.last_change_at }
  var after = copy before, tx = saved_state.fake_tx(stamp.by, stamp.at, access.administrator_role)
  match each(0..4) {
    0 => history.begin_tenure(edit after.memberships, "bo", "team", stamp)
    1 => history.begin_tenure(edit after.ownerships, "bo", "pay", stamp)
    2 => history.begin_tenure(edit after.conflicts, "audit", "order", stamp)
    else => cut(edit after, "leaf", stamp, stamp.at)
  }

  saved_state.run_rules(before, after, edit tx)
  expect tx.broken_rule.map(rule => rule.text()) == "the past never changes"
}

test "a new grant doesn't outlast or exceed its source" {
  rule = "a new grant doesn't outlast or exceed its source"
  for (duty, until, expected) in [("pay", 9, ""), ("pay", 10, rule), ("audit", 9, rule)] {
    expect broken_by("bo", (state, stamp) => {
      state.grants.insert("new", grant_of(duty, "olga", stamp, until))
    }) == expected
  }
}

test "no grant outlasts the loss of its source" {
  rule = "no grant outlasts the loss of its source"
  expect broken_by("olga", (state, stamp) => _ = revocation.revoke(edit state, "root", stamp)) == ""
  expect broken_by("olga", (state, stamp) => cut(edit state, "root", stamp, hour(5))) == rule
  expect broken_by("admin:root", (state, stamp) => {
    _ = history.end_tenure(edit state.memberships, "ann", "team", stamp)
  }) == rule

  expect broken_by("admin:root", (state, stamp) => {
    _ = history.end_tenure(edit state.ownerships, "olga", "order", stamp)
  }) == rule
}

test "nobody holds conflicting duties" {
  rule = "nobody holds conflicting duties"
  expect broken_by("olga", (state, stamp) => {
    state.grants.insert("new", grant_of("order", "team", stamp))
  }) == rule

  expect broken_by("admin:root", (state, stamp) => {
    history.begin_tenure(edit state.memberships, "cy", "team", stamp)
  }) == rule

  expect broken_by("admin:root", (state, stamp) => {
    history.begin_tenure(edit state.conflicts, "audit", "pay", stamp)
  }) == rule
}

fn mark_as_left(edit state: State, name: Str, at: Moment) {
  expect state.people.update(name, person => { person.left_at = at })
}

// Cy's only grant ends, and he's marked as a leaver.
fn record_cys_leaving(edit state: State, stamp: Stamp) {
  cut(edit state, "order", stamp, stamp.at)
  mark_as_left(edit state, "cy", stamp.at)
}

test "a leaver has nothing, for good" {
  rule = "a leaver has nothing, for good"
  expect broken_by("admin:root", (state, stamp) => record_cys_leaving(edit state, stamp)) == ""
  for name in ["olga", "ann", "cy"] {
    expect broken_by("admin:root", (state, stamp) => mark_as_left(edit state, name, stamp.at))
      == rule
  }

  expect broken_by("admin:root", (state, stamp) => {
    record_cys_leaving(edit state, stamp)
    mark_as_left(edit state, "cy", hour(1))
  }) == rule

  expect broken_by("admin:root", (state, stamp) => {
    record_cys_leaving(edit state, stamp)
    _ = state.people.update("cy", person => { person.token_hash = "hash" })
  }) == rule

  expect broken_by("admin:root", (state, _) => {
    _ = state.people.update("lee", person => { person.left_at = none })
  }) == rule

  expect broken_by("admin:root", (state, stamp) => {
    history.begin_tenure(edit state.memberships, "lee", "team", stamp)
  }) == rule

  expect broken_by("admin:root", (state, stamp) => {
    history.begin_tenure(edit state.ownerships, "lee", "pay", stamp)
  }) == rule

  expect broken_by("olga", (state, stamp) => {
    state.grants.insert("new", grant_of("pay", "lee", stamp))
  }) == rule
}

// The rule that's broken if Ann's grant to Bo is replaced with one from Olga, edited like this.
fn broken_by_replacing(user: Str, make_edit: fn(edit Grant)) -> Text {
  broken_by(user, (state, stamp) => {
    ending = Cut { made: stamp, ends_at: stamp.at, cause: :handed_over("ann"), replaced_by: "new" }
    expect state.grants.update("leaf", grant => grant.cuts.push(ending))
    var replacement = grant_of("pay", "bo", Stamp { ..stamp, by: "olga" })
    replacement.succession = Succession { replaces: "leaf", handed_over_by: user }
    make_edit(edit replacement)
    state.grants.insert("new", replacement)
  })
}

test "a replacement is an administrator's, has a source, and gives no more than the old grant" {
  (root, rule) = ("admin:root", "a new grant doesn't outlast or exceed its source")
  expect broken_by_replacing(root, _ => {}) == ""
  expect broken_by_replacing("ann", _ => {}) == rule
  expect broken_by_replacing(root, grant => { grant.expires_at = hour(10) }) == rule
  expect broken_by_replacing(root, grant => { grant.holder = "cy" }) == rule
  expect broken_by_replacing(root, grant => { grant.entitlement = "order" }) == rule
  expect broken_by_replacing(root, grant => { grant.may_delegate = false }) == rule
  expect broken_by_replacing(root, grant => {
    grant.succession = Succession { replaces: "root", handed_over_by: root }
  }) == rule

  expect broken_by_replacing(root, grant => { grant.made.by = "cy" })
    == "no grant outlasts the loss of its source"
  expect broken_by_replacing(root, grant => {
    grant.succession = Succession { replaces: "leaf", handed_over_by: "admin:other" }
  }) == "the past never changes"
}
