// What a relative says about themselves: when they were born, where they've lived, and whether they
// volunteer.
import calls { Edit, Seen }
import server/backend { Now, Tx, User }
import ./access
import ./places { PlaceName }
import ./questions { Asking }
import ./state { Relation, Relative, State }
import ./today
import ./witness { Home, Life, Year }

// This only catches a slip of the finger, such as 1042 for 1942.
const oldest_age = 125

// Every question is matched against every home, so one person mustn't be able to add thousands.
const max_homes = 100

pub data About { birth_year: Year, relation: Relation = "" }
pub data Stay { place: PlaceName, moved_in: Year, moved_out: Year? }
pub data OwnHome { key id: Text, stay: Stay }

pub data OwnLife {
  id: Text,
  about: About?,
  homes: List<OwnHome>,
  is_volunteer: Bool,
  takes_visits: Bool,
}

fn about_of(relative: Relative) -> About? {
  About { birth_year: (try relative.life).birth_year, relation: relative.relation }
}

pub fn stay_of(home: Home) -> Stay {
  Stay { place: home.place.name, moved_in: home.moved_in, moved_out: home.moved_out }
}

pub fn stays_of(homes: [Home]) -> List<Stay> { homes.map(stay_of).sorted_by(stay => stay.moved_in) }

fn shown(home: Home) -> OwnHome { OwnHome { id: home.id, stay: stay_of(home) } }

export query mine(user: User, db: State) -> OwnLife {
  me = access.own_row(db, access.viewer(db, user))
  homes = me.life?.homes else []
  OwnLife {
    id: user.id,
    about: about_of(me),
    homes: homes.sorted_by(home => home.moved_in).map(shown),
    is_volunteer: me.is_volunteer,
    takes_visits: me.takes_visits,
  }
}

export mutation set_about(user: User, now: Now, edit db: State, change: Edit<About?>) -> About? {
  viewer = access.viewer(db, user)
  me = access.own_row(db, viewer)
  About { birth_year, relation } =
    change.over(about_of(me)) else fail calls.invalid("Enter the year that you were born.")
  homes = me.life?.homes else []
  check_birth_year(now, birth_year, homes)
  db.relatives.put(viewer.own_key(), Relative { ..me, relation, life: Life { birth_year, homes } })
  About { birth_year, relation }
}

fn check_birth_year(now: Moment, birth_year: Year, homes: [Home]) {
  today.check_has_begun(now, birth_year, "birth_year")
  if today.latest_year(now) - birth_year > oldest_age {
    fail calls.invalid(
      "That would make you over {oldest_age}. Check the year.",
      field: "birth_year",
    )
  }

  if homes.first_where(home => home.moved_in < birth_year) is some(home) {
    reason =
      "You've said that you lived in {home.place.name} in {home.moved_in}. Change that first."
    fail calls.invalid(reason, field: "birth_year")
  }
}

export mutation add_home(user: User, now: Now, edit db: State, edit tx: Tx, stay: Stay) {
  viewer = access.viewer(db, user)
  var life = own_life(db, viewer)
  if life.homes.size >= max_homes { fail calls.invalid("You can list up to {max_homes} places.") }
  life.homes.push(checked_home(now, life, tx.new_id(), stay))
  save_life(edit db, viewer, life)
}

export mutation change_home(
  user: User,
  now: Now,
  edit db: State,
  id: Text,
  change: Edit<Stay>,
) -> Stay {
  viewer = access.viewer(db, user)
  var life = own_life(db, viewer)
  at = position_of(life, id)
  home = checked_home(now, life, id, change.over(stay_of(life.homes[at])))
  life.homes[at] = home
  save_life(edit db, viewer, life)
  stay_of(home)
}

export mutation remove_home(user: User, edit db: State, seen: Seen<OwnHome>) {
  viewer = access.viewer(db, user)
  var life = own_life(db, viewer)
  at = position_of(life, seen.value.id)
  seen.check_unchanged(shown(life.homes[at]))
  _ = life.homes.remove(at)
  save_life(edit db, viewer, life)
}

export mutation set_volunteering(user: User, edit db: State, is_volunteer: Bool) {
  viewer = access.viewer(db, user)
  db.relatives.put(viewer.own_key(), Relative { ..access.own_row(db, viewer), is_volunteer })
}

// A question as a witness read it, when they said whether they remember.
pub data Cue { key question_id: Text, asking: Asking }

// They're still a witness, but the question no longer counts toward a visit to them.
export mutation set_forgotten(user: User, edit db: State, seen: Seen<Cue>, is_forgotten: Bool) {
  viewer = access.viewer(db, user)
  question_id = seen.value.question_id
  topic = access.question(db, viewer, question_id).topic
  seen.check_unchanged(Cue { question_id, asking: questions.asking_of(topic) })
  key = (viewer.family_id, viewer.id, question_id)
  if is_forgotten { db.forgotten.put(key, topic) } else { db.forgotten.remove(key) }
}

fn own_life(db: State, viewer: access.Viewer) -> Life {
  access.own_row(db, viewer).life
    else fail calls.invalid("Enter the year that you were born first.")
}

fn save_life(edit db: State, viewer: access.Viewer, life: Life) {
  db.relatives.put(viewer.own_key(), Relative { ..access.own_row(db, viewer), life })
}

fn position_of(life: Life, id: Str) -> Int {
  life.homes.find_where(home => home.id == id)
    else fail calls.not_found("That place is no longer on your list.")
}

fn checked_home(now: Moment, life: Life, id: Str, stay: Stay) -> Home {
  Stay { place, moved_in, moved_out } = stay
  today.check_has_begun(now, moved_in, "moved_in")
  if moved_in < life.birth_year {
    fail calls.invalid("You weren't born until {life.birth_year}.", field: "moved_in")
  }

  if moved_out is some(year) {
    today.check_has_begun(now, year, "moved_out")
    if year < moved_in {
      fail calls.invalid("That's before you moved there.", field: "moved_out")
    }
  }

  Home { id, place: places.named(place), moved_in, moved_out }
}
