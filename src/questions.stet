// Posting questions, and finding who could answer each.
import calls { Edit }
import json { Json }
import server/backend { Now, Tx, User }
import ./access
import ./account
import ./book { Quote }
import ./circle { Circle }
import ./lives { Stay }
import ./places { PlaceName }
import ./state { Background, Question, QuestionText, State, Topic }
import ./today
import ./witness { Event, Year }

pub type Status = circle.Status
pub type Verdict = witness.Verdict

// Every screen matches all of a family's questions, so there's a limit on the work that takes.
const max_questions = 2_000

// A question as it's typed and shown. `last_year` is none if it's about a single year.
pub data Asking {
  text: QuestionText,
  background: Background = "",
  place: PlaceName,
  first_year: Year,
  last_year: Year?,
}

pub fn asking_of(topic: Topic) -> Asking {
  Event { place, first_year, last_year } = topic.event
  Asking {
    text: topic.text,
    background: topic.background,
    place: place.name,
    first_year,
    last_year: if last_year == first_year { none } else { last_year },
  }
}

// Claims call this, and not `asking_of`, which could leave something out.
pub spec fn shows(asking: Asking, topic: Topic) -> Bool {
  Asking { text, background, place, first_year, last_year } = asking
  topic.text == text
    and topic.background == background
    and topic.event.place.name == place
    and topic.event.first_year == first_year
    and topic.event.last_year == (last_year else first_year)
}

fn checked_topic(now: Moment, asking: Asking) -> Topic {
  Asking { text, background, place, first_year, .. } = asking
  last_year = asking.last_year else first_year
  today.check_has_begun(now, first_year, "first_year")
  today.check_has_begun(now, last_year, "last_year")
  if last_year < first_year {
    fail calls.invalid("That's before the first year.", field: "last_year")
  }

  Topic { text, background, event: Event { place: places.named(place), first_year, last_year } }
}

// ## Reading

pub data Listed {
  key id: Text,
  asking: Asking,
  status: Status,
  witnesses: List<Text>,
  told_by: List<Text>,
}

// Gives the newest first.
export query list(user: User, db: State) -> List<Listed> {
  oldest_first(db, access.circle(db, access.viewer(db, user))).reversed()
}

fn oldest_first(db: State, family: Circle) -> List<Listed> {
  family.questions.map((id, question) => Listed {
    id,
    asking: asking_of(question.topic),
    status: family.status(id, question),
    witnesses: family.witnesses(question).map(witness_id => marked_name(db, family, witness_id)),
    told_by: family.tellers(id).map(teller_id => account.name_of(db, teller_id)),
  })
}

fn marked_name(db: State, family: Circle, id: Str) -> Text {
  name = account.name_of(db, id)
  if family.relatives.get(id)?.standing == :pencilled { "{name} (pencilled in)" } else { name }
}

// A relative who has lived in the question's place at some time, and whether that makes them a
// witness.
pub data Resident {
  key id: Text,
  name: Text,
  pencilled_by: Text?,
  birth_year: Int,
  stays: List<Stay>,
  verdict: Verdict,
  has_forgotten: Bool,
}

pub data Detail {
  asking: Asking,
  author: Text,
  status: Status,
  may_change: Bool,
  quotes: List<Quote>,
  residents: List<Resident>,
  this_year: Int,
}

// Pages that are already open know this field by its earlier name.
pub Detail is Json { quotes as "entries" }

export query one(user: User, now: Now, db: State, id: Text) -> Detail {
  viewer = access.viewer(db, user)
  question = access.question(db, viewer, id)
  family = access.circle(db, viewer)
  Detail {
    asking: asking_of(question.topic),
    author: account.name_of(db, question.author_id),
    status: family.status(id, question),
    may_change: access.may_change_question(viewer, question) and not family.stories.has(id),
    quotes: book.quotes(db, family, id),
    residents: residents(db, family, id, question.topic.event),
    this_year: today.latest_year(now),
  }
}

// Gives the witnesses first, and the eldest first among them.
fn residents(db: State, family: Circle, question_id: Str, event: Event) -> List<Resident> {
  var found = List<Resident>()
  for id, relative in family.relatives {
    life = relative.life else continue
    homes = life.homes.filter(home => witness.is_at(family.atlas, home, event))
    if homes.is_empty() { continue }
    found.push(Resident {
      id,
      name: account.name_of(db, id),
      pencilled_by: account.pencilled_by(db, relative),
      birth_year: life.birth_year,
      stays: lives.stays_of(homes),
      verdict: witness.verdict(family.atlas, life, event),
      has_forgotten: family.has_forgotten(id, question_id),
    })
  }

  found.sorted_by(resident => (resident.verdict is not :witness(_), resident.birth_year))
}

// ## Writing

export mutation ask(user: User, now: Now, edit db: State, edit tx: Tx, asking: Asking) -> Text {
  viewer = access.viewer(db, user)
  if db.questions.count_under(viewer.family_id) >= max_questions {
    fail calls.invalid("A family can have up to {max_questions.with_commas()} questions.")
  }

  id = tx.new_id()
  db.questions.insert(viewer.key(id), Question {
    author_id: user.id,
    topic: checked_topic(now, asking),
  })

  id
}

export mutation change(
  user: User,
  now: Now,
  edit db: State,
  id: Text,
  asking: Edit<Asking>,
) -> Asking {
  viewer = access.viewer(db, user)
  question = access.question_to_change(db, viewer, id)
  topic = checked_topic(now, asking.over(asking_of(question.topic)))
  check_is_unanswered(db, viewer, id)
  db.questions.put(viewer.key(id), Question {
    ..question,
    topic,
    changed_from: question.first_topic(),
  })

  asking_of(topic)
}

// A question is never deleted, since that would take with it answers that its author can't see.
export mutation set_aside(user: User, edit db: State, id: Text, is_set_aside: Bool) {
  viewer = access.viewer(db, user)
  question = access.question_to_change(db, viewer, id)
  check_is_unanswered(db, viewer, id)
  db.questions.put(viewer.key(id), Question { ..question, is_set_aside })
}

// A teller approves an answer to one question, so it mustn't end up under another.
fn check_is_unanswered(db: State, viewer: access.Viewer, id: Str) {
  if db.is_answered(viewer.key(id)) {
    fail calls.invalid("This has been answered, so it stays as it is. Ask a new question instead.")
  }
}
