// What a relative says about themselves: when they were born, where they've lived, and whether they
// volunteer. A call that's given an `entry_id` says it of that entry instead.
import calls { Edit, Seen }
import server/backend { Now, Tx, User }
import ./access
import ./places { PlaceName }
import ./questions { Asking }
import ./state { Relation, Relative, State }
import ./today
import ./witness { Home, Life, Year }

// This only catches a slip of the finger, such as 1042 for 1942.
const oldest_age = 125

// Every question is matched against every home, so one person mustn't be able to add thousands.
const max_homes = 100

pub data About { birth_year: Year, relation: Relation = "" }
pub data Stay { place: PlaceName, moved_in: Year, moved_out: Year? }
pub data OwnHome { key id: Text, stay: Stay }

pub data OwnLife {
  id: Text,
  about: About?,
  homes: List<OwnHome>,
  is_volunteer: Bool,
  takes_visits: Bool,
}

fn about_of(relative: Relative) -> About? {
  About { birth_year: (try relative.life).birth_year, relation: relative.relation }
}

pub fn stay_of(home: Home) -> Stay {
  Stay { place: home.place.name, moved_in: home.moved_in, moved_out: home.moved_out }
}

pub fn stays_of(homes: [Home]) -> List<Stay> { homes.map(stay_of).sorted_by(stay => stay.moved_in) }

fn shown(home: Home) -> OwnHome { OwnHome { id: home.id, stay: stay_of(home) } }

pub fn listed(homes: [Home]) -> List<OwnHome> { homes.sorted_by(home => home.moved_in).map(shown) }

// How a refusal speaks of the person whose life it's about.
pub table Whose | subject: Str | object: Str {
  own           | "you"        | "you"
  entry         | "they"       | "them"
}

export query mine(user: User, db: State) -> OwnLife {
  me = access.own_row(db, access.viewer(db, user))
  homes = me.life?.homes else []
  OwnLife {
    id: user.id,
    about: about_of(me),
    homes: listed(homes),
    is_volunteer: me.is_volunteer,
    takes_visits: me.takes_visits,
  }
}

export mutation set_about(user: User, now: Now, edit db: State, change: Edit<About?>) -> About? {
  viewer = access.viewer(db, user)
  me = access.own_row(db, viewer)
  About { birth_year, relation } =
    change.over(about_of(me)) else fail calls.invalid("Enter the year that you were born.")
  homes = me.life?.homes else []
  check_birth_year(now, :own, birth_year, homes)
  db.relatives.put(viewer.own_key(), Relative { ..me, relation, life: Life { birth_year, homes } })
  About { birth_year, relation }
}

pub fn check_birth_year(now: Moment, whose: Whose, birth_year: Year, homes: [Home]) {
  today.check_has_begun(now, birth_year, "birth_year")
  if today.latest_year(now) - birth_year > oldest_age {
    fail calls.invalid(
      "That would make {whose.object} over {oldest_age}. Check the year.",
      field: "birth_year",
    )
  }

  if homes.first_where(home => home.moved_in < birth_year) is some(home) {
    reason = "You've said that {whose.subject} lived in {home.place.name} in {home.moved_in}. Change that first."
    fail calls.invalid(reason, field: "birth_year")
  }
}

export mutation add_home(
  user: User,
  now: Now,
  edit db: State,
  edit tx: Tx,
  stay: Stay,
  entry_id: Text? = none,
) {
  viewer = access.viewer(db, user)
  var life = life_of(db, viewer, entry_id)
  if life.homes.size >= max_homes { fail calls.invalid("You can list up to {max_homes} places.") }
  life.homes.push(checked_home(now, whose_life(entry_id), life, tx.new_id(), stay))
  save_life(edit db, viewer, entry_id, life)
}

export mutation change_home(
  user: User,
  now: Now,
  edit db: State,
  id: Text,
  change: Edit<Stay>,
  entry_id: Text? = none,
) -> Stay {
  viewer = access.viewer(db, user)
  var life = life_of(db, viewer, entry_id)
  at = position_of(life, id)
  home = checked_home(now, whose_life(entry_id), life, id, change.over(stay_of(life.homes[at])))
  life.homes[at] = home
  save_life(edit db, viewer, entry_id, life)
  stay_of(home)
}

export mutation remove_home(
  user: User,
  edit db: State,
  seen: Seen<OwnHome>,
  entry_id: Text? = none,
) {
  viewer = access.viewer(db, user)
  var life = life_of(db, viewer, entry_id)
  at = position_of(life, seen.value.id)
  seen.check_unchanged(shown(life.homes[at]))
  _ = life.homes.remove(at)
  save_life(edit db, viewer, entry_id, life)
}

export mutation set_volunteering(user: User, edit db: State, is_volunteer: Bool) {
  viewer = access.viewer(db, user)
  db.relatives.put(viewer.own_key(), Relative { ..access.own_row(db, viewer), is_volunteer })
}

// A question as a witness read it, when they said whether they remember.
pub data Cue { key question_id: Text, asking: Asking }

// They're still a witness, but the question no longer counts toward a visit to them.
export mutation set_forgotten(
  user: User,
  edit db: State,
  seen: Seen<Cue>,
  is_forgotten: Bool,
  entry_id: Text? = none,
) {
  viewer = access.viewer(db, user)
  witness_id = access.memory_to_change(db, viewer, entry_id)
  question_id = seen.value.question_id
  topic = access.question(db, viewer, question_id).topic
  seen.check_unchanged(Cue { question_id, asking: questions.asking_of(topic) })
  key = (viewer.family_id, witness_id, question_id)
  if is_forgotten { db.forgotten.put(key, topic) } else { db.forgotten.remove(key) }
}

fn whose_life(entry_id: Text?) -> Whose {
  if entry_id is none { :own } else { :entry }
}

fn life_of(db: State, viewer: access.Viewer, entry_id: Text?) -> Life {
  (_, relative) = access.life_to_change(db, viewer, entry_id)
  relative.life else fail calls.invalid("Enter the year that you were born first.")
}

fn save_life(edit db: State, viewer: access.Viewer, entry_id: Text?, life: Life) {
  (id, relative) = access.life_to_change(db, viewer, entry_id)
  db.relatives.put(viewer.key(id), Relative { ..relative, life })
}

fn position_of(life: Life, id: Str) -> Int {
  life.homes.find_where(home => home.id == id)
    else fail calls.not_found("That place is no longer on your list.")
}

fn checked_home(now: Moment, whose: Whose, life: Life, id: Str, stay: Stay) -> Home {
  Stay { place, moved_in, moved_out } = stay
  today.check_has_begun(now, moved_in, "moved_in")
  if moved_in < life.birth_year {
    subject = if whose == :own { "You" } else { "They" }
    fail calls.invalid("{subject} weren't born until {life.birth_year}.", field: "moved_in")
  }

  if moved_out is some(year) {
    today.check_has_begun(now, year, "moved_out")
    if year < moved_in {
      fail calls.invalid("That's before {whose.subject} moved there.", field: "moved_out")
    }
  }

  Home { id, place: places.named(place), moved_in, moved_out }
}
