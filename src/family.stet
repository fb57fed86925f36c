// Starting a family, and who is in it.
import calls { Seen }
import server/backend { Tx, User }
import ./access { Viewer }
import ./account
import ./answers
import ./cards
import ./state { Family, Relative, RelativeKey, Relatives, State }
import ./visits { Teller }

pub type FamilyName = state.FamilyName
pub type Standing = state.Standing

// Someone's standing as it was shown. They may have been let in since, or have been turned away and
// asked again, and a late press mustn't then decide that.
pub data Seat { key id: Text, family_id: Text, standing: Standing, revision: Int }

fn seat_in(family_id: Str, id: Str, relative: Relative) -> Seat {
  Seat { id, family_id, standing: relative.standing, revision: relative.revision }
}

// Whether this standing is still the one that's saved, and hasn't changed in between.
spec fn is_current(db: State, seat: Seat) -> Bool {
  db.relatives.row((seat.family_id, seat.id))?.revision == seat.revision
}

// What the frame around every screen shows. `family_name` and `seat` are none until they start or
// ask to join one.
pub data Me {
  id: Text,
  name: Text,
  family_name: Text?,
  seat: Seat?,
  standing: Standing,
  waiting_answers: Int,
}

export query me(user: User, db: State) -> Me {
  membership = access.membership(db, user)
  standing = membership?.relative.standing else :left
  Me {
    id: user.id,
    name: account.name_of(db, user.id),
    family_name: membership?.family_name,
    seat: membership.map(own => seat_in(own.family_id, user.id, own.relative)),
    standing,
    waiting_answers: if standing.is_in() {
      answers.count_waiting_for(db, access.viewer(db, user))
    } else {
      0
    },
  }
}

// ## Starting one, and asking to join

export mutation start(user: User, edit db: State, edit tx: Tx, name: FamilyName) {
  access.check_has_no_family(db, user.id)
  id = tx.new_id()
  db.families.insert(id, Family { name })
  db.relatives.insert((id, user.id), Relative { standing: :organizer })
}

export query name_behind_link(_user: User, db: State, family_id: Text) -> Text {
  access.name_behind_link(db, family_id)
}

export mutation ask_to_join(user: User, edit db: State, edit tx: Tx, family_id: Text) {
  _ = access.name_behind_link(db, family_id)
  access.check_has_no_family(db, user.id)
  email = tx.members.get(user.id)?.name else ""

  // Someone who comes back finds their details as they left them.
  earlier = db.relatives.get((family_id, user.id)) else Relative { standing: :left }
  db.relatives.put((family_id, user.id), Relative { ..earlier.with_standing(:waiting), email })
}

// allow(unchecked-edit): a page of an earlier release names no request, and means whichever waits
export mutation take_back_request(user: User, edit db: State, seen: Seen<Seat?> = Seen.of(none)) {
  claim if succeeds and seen.value is some(seat) {
    is_current(old db, seat)
      and db.relatives.differs_only_at((old db).relatives, (seat.family_id, seat.id))
  }

  own = access.request_to_take_back(db, user)
  if seen.value is not none {
    seen.check_unchanged(seat_in(own.family_id, user.id, own.relative))
  }

  db.relatives.put((own.family_id, user.id), own.relative.with_standing(:left))
}

// ## Changing someone's standing, and leaving

export mutation set_standing(user: User, edit db: State, seen: Seen<Seat>, standing: Standing) {
  // It decides just the request, or changes just the standing, that the organizer saw.
  spec key = (seen.value.family_id, seen.value.id)
  claim if succeeds {
    is_current(old db, seen.value)
      and db.relatives.differs_only_at((old db).relatives, key)
      and db.relatives.row(key)?.standing == standing
  }

  viewer = access.viewer(db, user)
  id = seen.value.id
  relative = access.relative_to_manage(db, viewer, id)
  seen.check_unchanged(seat_in(viewer.family_id, id, relative))
  if standing == :waiting { fail calls.invalid("Let them in, or turn them away.") }
  if standing.is_entry() {
    fail calls.invalid("Someone with an account can't be pencilled in.")
  }

  give_standing(edit db, viewer.key(id), relative, standing)
}

// Also ends whatever they could only have in their old standing.
fn give_standing(edit db: State, key: RelativeKey, relative: Relative, standing: Standing) {
  db.relatives.put(key, relative.with_standing(standing))
  if relative.standing == :organizer and standing != :organizer {
    cards.stop_all(edit db.cards, key)
  }

  if standing == :left { visits.call_off_all(edit db.visits, key.0, key.1) }
}

// What someone was told that leaving would mean. Once the last has gone, nobody can get back in.
pub data Departure { key family_id: Text, revision: Int, is_last: Bool }

fn departure_of(db: State, viewer: Viewer, relatives: Map<Text, Relative>) -> Departure {
  is_last = relatives.all((id, relative) => id == viewer.id or not relative.standing.is_in())
  Departure { family_id: viewer.family_id, revision: access.own_row(db, viewer).revision, is_last }
}

export mutation leave(user: User, edit db: State, seen: Seen<Departure>) {
  // They only leave the family that they saw, and it's only left empty if they were warned of that.
  claim if succeeds { (old db).standing(seen.value.family_id, user.id).is_in() }
  claim if succeeds and not seen.value.is_last {
    any id: Text { db.standing(seen.value.family_id, id).is_in() }
  }

  // They haven't left and come back since.
  claim if succeeds {
    (old db).relatives.row((seen.value.family_id, user.id))?.revision == seen.value.revision
  }

  viewer = access.viewer(db, user)
  seen.check_unchanged(departure_of(db, viewer, access.relatives(db, viewer)))
  access.check_may_leave(db, viewer)
  give_standing(edit db, viewer.own_key(), access.own_row(db, viewer), :left)
  if viewer.may_organize() and db.relatives.count_by(it => it.organizers, viewer.family_id) == 0 {
    turn_all_away(edit db.relatives, viewer.family_id)
  }
}

// For when nobody will be left to let them in.
fn turn_all_away(edit relatives: Relatives, family_id: Str) {
  claim only_turns_away(old relatives, relatives, family_id)
  claim relatives.rows_with(it => it.waiting, family_id).size() == 0
  claim relatives.rows_with(it => it.members, family_id).size()
    == (old relatives).rows_with(it => it.members, family_id).size()

  keys = relatives.all_with_key(it => it.waiting, family_id).keys()
  for done, key in keys {
    invariant only_turns_away(old relatives, relatives, family_id)
    invariant relatives.rows_with(it => it.waiting, family_id).size() == keys.size - done
    invariant relatives.rows_with(it => it.members, family_id).size()
      == (old relatives).rows_with(it => it.members, family_id).size()
    invariant every i in done..keys.size { relatives.row(keys[i]) == (old relatives).row(keys[i]) }

    _ = relatives.update(key, relative => { relative = relative.with_standing(:left) })
  }
}

spec fn only_turns_away(before: Relatives, after: Relatives, family_id: Str) -> Bool {
  every key: RelativeKey {
    identical(after.row(key), before.row(key))
      or (key.0 == family_id
        and before.row(key) is some(was)
        and was.standing == :waiting
        and after.row(key) == Relative { ..was, standing: :left, revision: was.revision + 1 })
  }
}

// ## The roster

// `restart_refusal` tells an organizer why they can't undo a "no visits".
pub data Person {
  seat: Seat,
  teller: Teller,
  is_me: Bool,
  may_correct: Bool,
  is_volunteer: Bool,
  takes_visits: Bool,
  restart_refusal: Text?,
}

pub data Newcomer { seat: Seat, name: Text, email: Text }

pub data Roster {
  family_id: Text,
  may_organize: Bool,
  should_name_organizer: Bool,
  people: List<Person>,
  newcomers: List<Newcomer>,
  departure: Departure,
}

export query roster(user: User, db: State) -> Roster {
  viewer = access.viewer(db, user)
  relatives = access.relatives(db, viewer)
  people = relatives.map((id, relative) => Person {
    seat: seat_in(viewer.family_id, id, relative),
    teller: visits.teller_of(db, id, relative),
    is_me: id == viewer.id,
    may_correct: viewer.keeps(relative),
    is_volunteer: relative.is_volunteer,
    takes_visits: relative.takes_visits,
    restart_refusal: access.restart_refusal(db, viewer, id, relative),
  })

  newcomers = access.newcomers(db, viewer).map((id, relative) => Newcomer {
    seat: seat_in(viewer.family_id, id, relative),
    name: account.name_of(db, id),
    email: relative.email,
  })

  Roster {
    family_id: viewer.family_id,
    may_organize: viewer.may_organize(),
    should_name_organizer: access.organizes_alone(db, viewer),
    people,
    newcomers,
    departure: departure_of(db, viewer, relatives),
  }
}
