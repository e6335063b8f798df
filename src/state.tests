// These tests break each rule in `State.rules` on purpose. The routes never do, so nothing else
// would notice if a rule were weakened or removed.

const signed = Signature { by: "electrician:eve", at: Moment.epoch() }
const some_change = Change { at: Moment.epoch(), edits: [], posted: signed }

const some_reservation = Reservation {
  name: "s1",
  rack: "r1",
  watts: 5,
  from: Moment.epoch(),
  to: Moment.from_seconds(60),
  posted: signed,
}

fn put_reading(edit state: State, rack: Name, watts: units.Watts) {
  var hour = Hour()
  _ = hour.record(Moment.epoch(), :a, watts)
  state.readings.put((Moment.epoch(), rack), hour)
}

fn add_strike(edit state: State, id: Text) {
  state.strikes.put(id, Strike {
    rack: "r1",
    from: Moment.epoch(),
    to: Moment.from_seconds(60),
    struck: signed,
  })
}

// Returns whether the rules let someone in this role make the edit.
fn is_allowed(role: Role, make_edit: fn(edit State)) -> Bool {
  var before = State {}
  before.changes.insert("1", some_change)
  put_reading(edit before, "r1", 5)
  add_strike(edit before, "1")
  before.reservations.insert("1", some_reservation)
  is_allowed_from(before, role, make_edit)
}

fn is_allowed_from(before: State, role: Role, make_edit: fn(edit State)) -> Bool {
  var after = copy before, tx = saved_state.fake_tx("someone", Moment.epoch(), role: role.number)
  make_edit(edit after)
  saved_state.run_rules(before, after, edit tx)
  tx.broken_rule is none
}

test "only an electrician changes the wiring" {
  role = each(Role.all)
  expect is_allowed(role, state => state.changes.insert("2", some_change)) == (role == :electrician)
}

test "a posted change can only be withdrawn" {
  withdrawn = Change { ..some_change, withdrawn: signed }
  expect is_allowed(:electrician, state => state.changes.put("1", withdrawn))
  expect not is_allowed(:electrician, state => state.changes.remove("1"))
  redated = Change { ..some_change, at: Moment.from_seconds(60) }
  expect not is_allowed(:electrician, state => state.changes.put("1", redated))
}

test "the wiring is sound at every date" {
  unsound = Change { ..some_change, edits: [:remove_rack(wiring.Named { name: "r1" })] }
  expect not is_allowed(:electrician, state => state.changes.insert("2", unsound))
}

test "only a meter adds a reading, and none is replaced" {
  role = each(Role.all)
  expect is_allowed(role, state => put_reading(edit state, "r2", 5)) == (role == :meter)
  expect not is_allowed(role, state => put_reading(edit state, "r1", 6))
  expect not is_allowed(role, state => state.readings.remove((Moment.epoch(), "r1")))
}

test "an electrician's strike can remove a reading but not replace it, and stays on record" {
  role = each(Role.all)
  removes = is_allowed(role, state => {
    add_strike(edit state, "2")
    state.readings.remove((Moment.epoch(), "r1"))
  })

  replaces = is_allowed(role, state => {
    add_strike(edit state, "2")
    put_reading(edit state, "r1", 6)
  })

  expect removes == (role == :electrician) and not replaces
  expect not is_allowed(role, state => state.strikes.remove("1"))
}

fn minute(n: Int) -> Minute { Minute(Moment.epoch() + 1m * n) }

test "a strike removes only the readings of its own rack and minutes" {
  rack = Name(each("r1", "r2"))
  n = each(-1, 0, 1, 58, 59, 60, 61, 119, 120)
  key = (minute(n).round_down(1h), rack)
  var before = State {}, hour = Hour()
  expect hour.record(minute(n), each(units.Side.all), 5)
  before.readings.put(key, hour)

  // This one is already on record, so it doesn't excuse removing what was posted since.
  before.strikes.put("1", Strike { rack, from: minute(-60), to: minute(180), struck: signed })

  removes = is_allowed_from(before, :electrician, state => {
    state.strikes.put("2", Strike { rack: "r1", from: minute(59), to: minute(61), struck: signed })
    state.readings.put(key, Hour())
  })

  expect removes == (rack == "r1" and 59 <= n < 61)
}

test "only an electrician puts a strike on record" {
  role = each(Role.all)
  expect is_allowed(role, state => add_strike(edit state, "2")) == (role == :electrician)
}

test "a full hour refuses only a new rack that was never wired" {
  var before = State {}
  wired = wiring.Plugged { name: "wired", a: "A", b: none }
  before.changes.insert("1", Change { ..some_change, edits: [:add_rack(wired)] })
  before.readings.put((minute(60), "next-hour"), Hour())
  put_reading(edit before, "present", 5)

  (rack, limit) = (Name(each("wired", "present", "new")), each(0..=2))
  var after = copy before
  put_reading(edit after, rack, 6)
  expect after.crowds_an_hour(before, limit) == (rack == "new" and limit < 2)
}

test "only a planner reserves, installs or cancels" {
  role = each(Role.all)
  (id, row) = each<(Str, Reservation)>(
    ("2", Reservation { ..some_reservation, name: "s2" }),
    ("1", Reservation { ..some_reservation, installed_at: minute(1), installed: signed }),
    ("1", Reservation { ..some_reservation, cancelled: signed }),
  )

  expect is_allowed(role, state => state.reservations.put(id, row)) == (role == :planner)
}

test "a reservation stays on record as it was posted" {
  expect not is_allowed(:planner, state => state.reservations.remove("1"))
  altered = each(
    Reservation { ..some_reservation, name: "s2" },
    Reservation { ..some_reservation, rack: "r2" },
    Reservation { ..some_reservation, watts: 4 },
    Reservation { ..some_reservation, to: minute(2) },
  )

  expect not is_allowed(:planner, state => state.reservations.put("1", altered))
}

test "installing can't be undone, and cancelling can't be without a record of the restore" {
  var before = State {}
  before.reservations.insert(
    "1",
    each(
      Reservation { ..some_reservation, installed_at: minute(1), installed: signed },
      Reservation { ..some_reservation, cancelled: signed },
    ),
  )

  expect not is_allowed_from(
    before,
    :planner,
    state => state.reservations.put("1", some_reservation),
  )
}

const cancelled_once = Reservation {
  ..some_reservation,
  installed_at: Moment.from_seconds(60),
  installed: signed,
  cancelled: signed,
}

const restored_once = Reservation { ..cancelled_once, cancelled: none, restored: signed }

fn may_replace(role: Role, was: Reservation, row: Reservation) -> Bool {
  var before = State {}
  before.reservations.insert("1", was)
  is_allowed_from(before, role, state => state.reservations.put("1", row))
}

test "only a planner restores" {
  role = each(Role.all)
  expect may_replace(role, cancelled_once, restored_once) == (role == :planner)
}

test "a restore alters nothing else" {
  another = Signature { by: "planner:pam", at: minute(5) }
  altered = each(
    Reservation { ..restored_once, name: "s2" },
    Reservation { ..restored_once, rack: "r2" },
    Reservation { ..restored_once, watts: 4 },
    Reservation { ..restored_once, from: minute(-1) },
    Reservation { ..restored_once, to: minute(2) },
    Reservation { ..restored_once, posted: another },
    Reservation { ..restored_once, installed_at: minute(2) },
    Reservation { ..restored_once, installed: another },
    Reservation { ..restored_once, cancelled: another },
  )

  expect not may_replace(:planner, cancelled_once, altered)
}

test "only a restore alters the record of one" {
  cancelled_again = Reservation { ..restored_once, cancelled: signed }
  expect may_replace(:planner, restored_once, cancelled_again)
  expect not may_replace(:planner, restored_once, cancelled_once)
  expect not may_replace(:planner, some_reservation, Reservation {
    ..some_reservation,
    restored: signed,
  })
}

test "installing a reservation doesn't make it newer" {
  renewed = Reservation { ..some_reservation, serial: "2" }
  expect not may_replace(:planner, some_reservation, Reservation {
    ..renewed,
    installed_at: minute(1),
  })

  expect may_replace(:planner, some_reservation, Reservation { ..renewed, cancelled: signed })
}

fn signed_at(n: Int) -> Signature { Signature { by: "planner:pat", at: minute(n) } }

test "rows without a serial are put in order by their times, and before every row with one" {
  n = each(4, 5, 6)
  cancelled = Reservation { ..some_reservation, cancelled: signed_at(5), restored: signed_at(1) }
  other = each(
    Reservation { ..some_reservation, posted: signed_at(n) },
    Reservation { ..some_reservation, restored: signed_at(n) },
  )

  expect other.is_rival_of(cancelled) == (n >= 5)
  expect not Reservation { ..other, cancelled: signed_at(7) }.is_rival_of(cancelled)
  expect Reservation { ..other, serial: "1" }.is_rival_of(cancelled)
  expect not other.is_rival_of(Reservation { ..cancelled, serial: "1" })
}

test "a name is taken until its reservation is cancelled" {
  var state = State {}
  state.reservations.insert("1", Reservation { ..some_reservation, cancelled: signed })
  expect not state.reservations.has_conflict("2", some_reservation)
  state.reservations.insert("2", some_reservation)
  expect state.reservations.has_conflict("3", some_reservation)
}
