// Planning a visit to a relative, and what there is to ask them.
import calls { Edit, Seen }
import time
import server/backend { Now, Tx, User }
import ./access { AnswerId, Viewer }
import ./account
import ./answers { Shown }
import ./circle { Circle }
import ./questions { Asking }
import ./state { Relative, RelativeKey, State, Visit, Visits }
import ./today

// `lives_in` is none unless they've listed a place where they still live.
pub data Teller {
  id: Text,
  name: Text,
  relation: Text,
  birth_year: Int?,
  lives_in: Text?,
  pencilled_by: Text?,
}

pub fn teller_of(db: State, id: Str, relative: Relative) -> Teller {
  homes = relative.life?.homes else []
  latest = homes.filter(home => home.moved_out is none).max_by(home => home.moved_in)
  Teller {
    id,
    name: account.name_of(db, id),
    relation: relative.relation,
    birth_year: relative.life.map(life => Int(life.birth_year)),
    lives_in: latest.map(home => Text(home.place.name)),
    pencilled_by: account.pencilled_by(db, relative),
  }
}

// A visit as someone saw it when they chose to end it.
pub data Plan { key teller_id: Text, visit_id: Text, interviewer_id: Text, date: time.Date? }

pub data Planned {
  plan: Plan,
  teller: Text,
  interviewer: Text,
  is_overdue: Bool,
  is_mine: Bool,
  may_end: Bool,
}

fn plan_of(teller_id: Str, visit: Visit) -> Plan {
  Plan { teller_id, visit_id: visit.id, interviewer_id: visit.interviewer_id, date: visit.date }
}

pub fn planned(db: State, viewer: Viewer, now: Moment, teller_id: Str, visit: Visit) -> Planned {
  Planned {
    plan: plan_of(teller_id, visit),
    teller: account.name_of(db, teller_id),
    interviewer: account.name_of(db, visit.interviewer_id),
    is_overdue: visit.date is some(date) and today.has_passed(now, date),
    is_mine: visit.interviewer_id == viewer.id,
    may_end: access.may_end_visit(viewer, teller_id, visit),
  }
}

// A question that the teller witnessed. `age` is theirs in the first of its years that they saw.
// `answer` is the one that the viewer has written down, if they have.
pub data Prompt {
  key question_id: Text,
  asking: Asking,
  age: Int,
  is_answered: Bool,
  is_forgotten: Bool,
  answer: Shown?,
}

// `teller` is whoever has taken the entry over, if the sheet was asked for by an entry's id.
pub data Sheet {
  teller: Teller,
  entry_id: Text? = none,  // the id that was asked for, if it's an entry's, whose sheet takes notes
  former_id: Text?,        // the entry that `teller` took over, whichever id was asked for
  is_own: Bool,
  visit: Planned?,
  refusal: Text?,  // why the viewer can't plan a visit
  prompts: List<Prompt>,
}

// An entry's sheet goes on taking notes once it's been taken over. Otherwise words that were begun
// as a note would go straight to whoever used the card.
export query sheet(user: User, now: Now, db: State, teller_id: Text) -> Sheet {
  viewer = access.viewer(db, user)
  (entry_id, former_id): (Text?, Text?) = match db.identity(viewer.family_id, teller_id) {
    :entry | :removed_entry => (copy teller_id, none)
    :taken_over_entry(takeover) => (copy teller_id, copy takeover.entry_id)
    :joined_by_card(takeover) => (none, copy takeover.entry_id)
    :other => (none, none)
  }

  current_id = db.current_id(viewer.family_id, teller_id)
  teller = access.relative(db, viewer, current_id)
  family = access.circle(db, viewer)
  Sheet {
    teller: teller_of(db, current_id, teller),
    entry_id,
    former_id,
    is_own: current_id == viewer.id,
    visit: family.visits.get(current_id).map(visit => planned(db, viewer, now, current_id, visit)),
    refusal: access.visit_refusal(db, viewer, current_id),
    prompts: prompts_for(db, viewer, family, current_id, teller),
  }
}

pub fn prompts_for(
  db: State,
  viewer: Viewer,
  family: Circle,
  teller_id: Str,
  teller: Relative,
) -> List<Prompt> {
  prompts = blank_prompts(family, teller_id, teller).map(prompt => {
    id = AnswerId { question_id: prompt.question_id, teller_id, interviewer_id: viewer.id }
    Prompt { ..prompt, answer: answers.shown_or_noted(db, viewer, id) }
  })

  prompts.sorted_by(prompt => (prompt.is_answered, prompt.age))
}

fn blank_prompts(family: Circle, teller_id: Str, teller: Relative) -> List<Prompt> {
  var prompts = List<Prompt>()
  for question_id, question in family.questions {
    age = family.age_as_witness(teller, question) else continue
    status = family.status(question_id, question)
    if status == :set_aside { continue }
    prompts.push(Prompt {
      question_id,
      asking: questions.asking_of(question.topic),
      age,
      is_answered: status == :answered,
      is_forgotten: family.has_forgotten(teller_id, question_id),
      answer: none,
    })
  }

  prompts
}

export mutation plan(
  user: User,
  now: Now,
  edit db: State,
  edit tx: Tx,
  teller_id: Text,
  date: time.Date?,
) {
  viewer = access.viewer(db, user)
  _ = access.relative(db, viewer, teller_id)
  if access.visit_refusal(db, viewer, teller_id) is some(reason) { fail calls.forbidden(reason) }
  check_date(now, date)
  db.visits.insert(viewer.key(teller_id), Visit { interviewer_id: user.id, date, id: tx.new_id() })
}

pub data Timing { date: time.Date? }

export mutation move(
  user: User,
  now: Now,
  edit db: State,
  teller_id: Text,
  timing: Edit<Timing>,
) -> Timing {
  viewer = access.viewer(db, user)
  current_id = db.current_id(viewer.family_id, teller_id)
  visit = access.own_visit(db, viewer, current_id)
  Timing { date } = timing.over(Timing { date: visit.date })
  check_date(now, date)
  db.visits.put(viewer.key(current_id), Visit { ..visit, date })
  Timing { date }
}

fn check_date(now: Moment, date: time.Date?) {
  if date is some(day) and today.has_passed(now, day) {
    fail calls.invalid("That day has already passed.", field: "date")
  }
}

// Finishes a visit or calls it off, which frees the teller for another. Its answers stay.
export mutation end(user: User, edit db: State, seen: Seen<Plan>) {
  // It ends no visit but the one that was shown.
  claim if succeeds {
    every key: RelativeKey {
      db.visits.row(key) == (old db).visits.row(key)
        or (old db).visits.row(key)?.id == seen.value.visit_id
    }
  }

  viewer = access.viewer(db, user)
  teller_id = seen.value.teller_id
  current_id = db.current_id(viewer.family_id, teller_id)
  seen.check_unchanged(plan_of(teller_id, access.visit_to_end(db, viewer, current_id)))
  db.visits.remove(viewer.key(current_id))
}

// For someone who is leaving the family, whether they were to visit or be visited.
pub fn call_off_all(edit visits: Visits, family_id: Str, person_id: Str) {
  claim every key: RelativeKey {
    visits.row(key)
      == if takes_part(old visits, key, family_id, person_id) {
        none
      } else {
        (old visits).row(key)
      }
  }

  keys = visits.keys_in(:under(family_id))
  for done, key in keys {
    invariant every other: RelativeKey {
      visits.row(other)
        == if keys[..done].has(other) and takes_part(old visits, other, family_id, person_id) {
          none
        } else {
          (old visits).row(other)
        }
    }

    visit = visits.get(key) else continue
    if key.1 == person_id or visit.interviewer_id == person_id { visits.remove(key) }
  }
}

spec fn takes_part(visits: Visits, key: RelativeKey, family_id: Str, person_id: Str) -> Bool {
  key.0 == family_id and (key.1 == person_id or visits.row(key)?.interviewer_id == person_id)
}

export mutation set_takes_visits(user: User, edit db: State, person_id: Text, takes_visits: Bool) {
  // What you say of yourself is your own, even if an organizer had said it first.
  claim if succeeds {
    db.relatives.row((access.viewer(old db, user).family_id, person_id)) is some(saved)
      and saved.takes_visits == takes_visits
      and (person_id != user.id or saved.has_declined_visits() == (not takes_visits))
  }

  viewer = access.viewer(db, user)
  db.relatives.put(viewer.key(person_id), access.with_visits(db, viewer, person_id, takes_visits))
}
