// The stored data, and the rules that every change to it has to pass.
import json { Json }
import server/saved_state { Tx }
import server/store
import ./access { Role }
import ./history
import ./hours { Hour }
import ./units { Minute, Name, SomeWatts }
import ./wiring { Edit }

pub data Signature { by: Text, at: Moment }

// Says who is making this write, and when.
pub fn Signature.new(tx: Tx) -> Signature { Signature { by: tx.user_id, at: tx.now } }

// Edits that took effect together, at the start of the minute `at`. A change that was posted by
// mistake is withdrawn. It then counts as never having happened, but stays on record.
pub data Change { at: Minute, edits: List<Edit>, posted: Signature, withdrawn: Signature? = none }

// The record that an electrician took a rack's readings away.
pub data Strike { rack: Name, from: Minute, to: Minute, struck: Signature }

// Whether all that happened to this row is that it lost readings which the strike names.
fn Strike.explains(self, key: (Moment, Name), before: Hour, after: Hour) -> Bool {
  (start, rack) = key
  rack == @rack and before.keeps_all_of(after) and after.matches_outside(before, start, @from, @to)
}

pub data ChangeIndexes { at: store.Index<Moment> }

ChangeIndexes is store.Indexes<Text, Change> {
  fn add_keys(edit self, _id: Text, change: Change) { @at.add(change.at) }
}

// Room that's kept for a server, which was judged by the readings from `from` up to `to`.
// `installed_at` is the minute that it began to draw power. One that's cancelled stays on record,
// and can be restored. `serial` is a new id each time that it's made, cancelled or restored, which
// puts those in order whatever the clock says. It's empty in a row that's older than the field.
pub data Reservation {
  name: Name,
  rack: Name,
  watts: SomeWatts,
  from: Minute,
  to: Minute,
  posted: Signature,
  installed_at: Minute? = none,
  installed: Signature? = none,
  cancelled: Signature? = none,
  restored: Signature? = none,
  serial: Text = "",
}

// The store keeps every field, and `GET /reservations` shows each one that isn't skipped here.
pub Reservation is store.Row
pub Reservation is Json { skip serial }

fn Reservation.last_signed(self) -> Moment { (@cancelled else @restored else @posted).at }

// Whether this came into force after that one was cancelled, and so may have been given its room.
// Two old rows have only their times to go by, and a tie counts.
pub fn Reservation.is_rival_of(self, other: Reservation) -> Bool {
  if @cancelled is not none { return false }
  if @serial == other.serial {
    @last_signed() >= other.last_signed()
  } else {
    @serial > other.serial
  }
}

// Whether this is still the reservation that was posted, and is no less installed than it was. All
// that can happen to a cancelled one is that it's restored.
fn Reservation.follows(self, was: Reservation) -> Bool {
  if was.cancelled is not none {
    return @restored is not none
      and self == Reservation { ..was, cancelled: none, restored: @restored, serial: @serial }
  }

  (was.installed_at is none or @installed_at is not none)
    and (@cancelled is not none or @serial == was.serial)
    and self == Reservation {
      ..was,
      installed_at: @installed_at,
      installed: @installed,
      cancelled: @cancelled,
      serial: @serial,
    }
}

pub data ReservationIndexes { name: store.Index<Text> }

ReservationIndexes is store.Indexes<Text, Reservation> {
  fn add_keys(edit self, _id: Text, reservation: Reservation) {
    if reservation.cancelled is none { @name.add_unique(reservation.name) }
  }
}

pub type State {
  // By id. Ids rise, so changes for the same minute are found in the order they were posted.
  pub changes: store.Table<Text, Change, store.InMemory, ChangeIndexes> = store.Table(),

  // By the start of the hour, and then by rack. This keeps growing, so it's on disk.
  pub readings: store.Table<(Moment, Name), Hour, store.OnDisk> = store.Table(),

  pub strikes: store.Table<Text, Strike> = store.Table(),  // By id.

  // By id, and so oldest first.
  pub reservations: store.Table<Text, Reservation, store.InMemory, ReservationIndexes> =
    store.Table(),
}

pub State is store.Tables

// Returns the changes that haven't been withdrawn, in the order that they take effect.
pub fn State.changes_in_force(self) -> List<Change> {
  claim are_by_date(result)
  claim every change in result { change.withdrawn is none }
  claim every id: Text {
    if @changes.row(id) is some(change) and change.withdrawn is none { result.has(change) }
  }

  posted = @changes.all_by(it => it.at).values()
  proof withdrawing_keeps_the_order(posted)
  posted.filter(change => change.withdrawn is none)
}

spec fn are_by_date(changes: [Change]) -> Bool {
  every j in 0..changes.size {
    every i in 0..j { changes[i].at <= changes[j].at }
  }
}

proof fn withdrawing_keeps_the_order(posted: [Change]) {
  require are_by_date(posted)
  claim are_by_date(posted.filter(change => change.withdrawn is none))

  if posted.size > 0 { withdrawing_keeps_the_order(posted[..posted.size - 1]) }
}

// Returns each rack that has readings in the hour that begins at `start`.
pub fn State.readings_in(self, start: Moment) -> List<(Name, Hour)> {
  @readings.all().under(start).map(row => (row.key().1, row.value()))
}

// A report holds all of an hour's rows at once, and a meter can make up any number of racks.
const max_racks_in_an_hour = 20_000

// Whether a rack that's in no change has joined an hour, which now has more than `limit` racks.
fn State.crowds_an_hour(self, before: State, limit: Int) -> Bool {
  var newcomers = Map<Moment, List<Name>>()
  _ = @readings.all_changes(before.readings, ((start, rack), old_row, _) => {
    if old_row is none { newcomers.get_or_insert(start, []).push(rack) }
    true
  })

  newcomers.retain((start, _) => @readings.count_under(start) > limit)
  if newcomers.is_empty() { return false }
  roster = history.roster(@changes_in_force())
  newcomers.any((_, racks) => racks.any(rack => roster.rack_number(rack) is none))
}

pub const database = saved_state.Database<State>.new()

pub State is saved_state.Stored {
  fn rules(before: State, after: State, edit tx: Tx) {
    // A new table won't compile until it's listed here. Give it a rule, and test that.
    State { changes, readings, strikes, reservations } = after

    by_electrician = tx.role == Role.electrician.number
    may_rewire = changes.all_changes(before.changes, (_, _, _) => by_electrician)
    tx.guard_rule("only an electrician changes the wiring", may_rewire)

    no_strike = strikes.all_changes(before.strikes, (_, _, _) => false)
    tx.guard_rule("only an electrician strikes readings", no_strike or by_electrician)

    may_record = readings.all_changes(before.readings, (_, old_row, new_row) => {
      tx.role == Role.meter.number
        or (not no_strike and (old_row else Hour()).keeps_all_of(new_row else Hour()))
    })

    tx.guard_rule("only a meter adds a reading", may_record)

    tx.guard_rule(
      "racks that were never wired can't crowd an hour",
      not after.crowds_an_hour(before, max_racks_in_an_hour),
      message: "An hour has too many racks to take another that was never wired.",
    )

    on_record = changes.all_changes(before.changes, (_, old_change, new_change) => {
      was = old_change else return true
      was.withdrawn is none and new_change == Change { ..was, withdrawn: new_change?.withdrawn }
    })

    kept_on_record = tx.keeps_rule("a posted change can only be withdrawn", on_record)
    proved require kept_on_record

    same_wiring = changes.all_changes(before.changes, (_, _, _) => false)
    is_sound = same_wiring or history.first_fault(after.changes_in_force()) is none
    kept_is_sound = tx.keeps_rule("the wiring is sound at every date", is_sound)
    proved require kept_is_sound

    none_lost = readings.all_changes(before.readings, (key, old_row, new_row) => {
      old_hour = old_row else return true
      new_hour = new_row else Hour()

      // Not all of this change's strikes fail to explain it, which is to say that one does.
      new_hour.keeps_all_of(old_hour) or not strikes.all_changes(before.strikes, (_, _, added) => {
        not (added is some(strike) and strike.explains(key, old_hour, new_hour))
      })
    })

    kept_none_lost = tx.keeps_rule("a reading stays until a strike names it", none_lost)
    proved require kept_none_lost

    strikes_stay = strikes.all_old_rows(before.strikes, _ => false)
    kept_strikes_stay = tx.keeps_rule("a strike stays on record", strikes_stay)
    proved require kept_strikes_stay

    by_planner = tx.role == Role.planner.number
    may_reserve = reservations.all_changes(before.reservations, (_, _, _) => by_planner)
    tx.guard_rule("only a planner reserves, installs, cancels or restores", may_reserve)

    still_reserved = reservations.all_changes(before.reservations, (_, old_row, new_row) => {
      was = old_row else return true
      new_row is some(reservation) and reservation.follows(was)
    })

    kept_still_reserved =
      tx.keeps_rule("a reservation can only be installed, cancelled or restored", still_reserved)
    proved require kept_still_reserved
  }
}
