// Reading a family's Circle from the store, and the lemmas about that which secrecy.stet uses.
part of access

pub fn circle(db: State, viewer: Viewer) -> Circle {
  claim is_circle_of(db, viewer.family_id, result)

  family_id = viewer.family_id
  questions = by_id(rows_of(db.questions, family_id))
  spec saved = db.questions.entries().filter(row => row.0.0 == family_id)
  prove db.questions.entries().strictly_sorted((a, b) => a.0 < b.0)
  proof same_members_sorted(rows_of(db.questions, family_id), saved, (a, b) => a.0 < b.0)
  Circle {
    atlas: family_of(db, family_id).atlas,
    relatives: relatives(db, viewer),
    visits: by_id(rows_of(db.visits, family_id)),
    stories: by_question(story_rows(db, family_id)),
    forgotten: still_forgotten(forgotten_rows(db, family_id), questions),
    questions,
  }
}

// It has what's saved for this family, and nothing of any other.
pub spec fn is_circle_of(db: State, ours: Str, family: Circle) -> Bool {
  identical(db.families.row(ours)?.atlas, some(family.atlas))
    and (every id: Text {
      family.relatives.get(id)
        == if db.standing(ours, id).is_charted() { db.relatives.row((ours, id)) } else { none }
    })
    and family.questions.keys() == question_ids(db, ours)
    and (every id: Text { family.questions.get(id) == db.questions.row((ours, id)) })
    and (every id: Text { family.visits.get(id) == db.visits.row((ours, id)) })
    and (every id: Text { family.stories.has(id) == db.has_story(ours, id) })
    and (every id, all_told in family.stories {
      every told in all_told {
        db.stories.row((ours, id, told.teller_id, told.interviewer_id)) == told.story
      }
    })
    and every person_id: Text {
      every id: Text {
        family.forgotten.has((person_id, id))
          == (db.forgotten.row((ours, person_id, id)) is some(topic)
            and db.questions.row((ours, id))?.topic == topic)
      }
    }
}

pub spec fn question_ids(db: State, family_id: Str) -> [Text] {
  db.questions.entries().filter(row => row.0.0 == family_id).map(row => row.0.1)
}

// ## Walks
// Each of these gives all of one family's rows and no others, in the order of their keys.

// For a table whose key is the family's id and one other.
fn rows_of<V: Copy + Owned, By: Indexes<(Text, Text), V>>(
  table: Table<(Text, Text), V, InMemory, By>,
  family_id: Str,
) -> List<((Text, Text), V)> {
  claim result.strictly_sorted((a, b) => a.0 < b.0)
  claim every row in result {
    row.0.0 == family_id and identical(table.row(row.0), some(row.1))
  }

  claim every id: Text {
    table.row((family_id, id)) is none or any row in result { row.0 == (family_id, id) }
  }

  table.all().under(family_id).to_list()
}

fn story_rows(db: State, family_id: Str) -> List<(AnswerKey, Story)> {
  claim result.strictly_sorted((a, b) => a.0 < b.0)
  claim every row in result {
    row.0.0 == family_id and identical(db.stories.row(row.0), some(row.1))
  }

  claim every key: AnswerKey {
    key.0 != family_id or db.stories.row(key) is none or any row in result { row.0 == key }
  }

  db.stories.all().under(family_id).to_list()
}

fn forgotten_rows(db: State, family_id: Str) -> List<(ForgottenKey, Topic)> {
  claim result.strictly_sorted((a, b) => a.0 < b.0)
  claim every row in result {
    row.0.0 == family_id and identical(db.forgotten.row(row.0), some(row.1))
  }

  claim every key: ForgottenKey {
    key.0 != family_id or db.forgotten.row(key) is none or any row in result { row.0 == key }
  }

  db.forgotten.all().under(family_id).to_list()
}

// ## From rows to a Circle's fields

fn by_id<V: Copy + Owned>(take rows: List<((Text, Text), V)>) -> Map<Text, V> {
  claim if (old rows).all_distinct(row => row.0.1) {
    result.keys() == (old rows).map(row => row.0.1)
  }

  claim every row in old rows { result.has(row.0.1) }
  claim every id, value in result {
    any row in old rows { row.0.1 == id and identical(row.1, value) }
  }

  var found = Map<Text, V>()
  for ((_, id), value) in take rows { found[id] = value }
  found
}

fn by_question(take rows: List<(AnswerKey, Story)>) -> Map<Text, List<Told>> {
  claim every id: Text {
    result.has(id) == any row in old rows { row.0.1 == id }
  }

  claim every id, all_told in result {
    every told in all_told {
      any row in old rows {
        row.0.1 == id
          and row.0.2 == told.teller_id
          and row.0.3 == told.interviewer_id
          and row.1 == told.story
      }
    }
  }

  var found = Map<Text, List<Told>>()
  for ((_, question_id, teller_id, interviewer_id), story) in take rows {
    found.get_or_insert(question_id, []).push(Told { teller_id, interviewer_id, story })
  }

  found
}

fn still_forgotten(
  rows: [(ForgottenKey, Topic)],
  questions: Map<Text, Question>,
) -> Set<(Text, Text)> {
  claim every person_id: Text {
    every id: Text {
      result.has((person_id, id)) == any row in rows {
        row.0.1 == person_id and row.0.2 == id and questions.get(id)?.topic == row.1
      }
    }
  }

  var found = Set<(Text, Text)>()
  for ((_, person_id, question_id), topic) in rows {
    if questions.get(question_id)?.topic == topic { _ = found.add((person_id, question_id)) }
  }

  found
}

// ## Two stores that hold the same for a family

// Whether all that the whole family may see is the same in both.
pub spec fn agree_on(a: State, b: State, family_id: Str) -> Bool {
  identical(a.families.row(family_id), b.families.row(family_id))
    and (every id: Text {
      identical(a.relatives.row((family_id, id)), b.relatives.row((family_id, id)))
    })
    and (every id: Text {
      identical(a.questions.row((family_id, id)), b.questions.row((family_id, id)))
    })
    and (every id: Text {
      identical(a.visits.row((family_id, id)), b.visits.row((family_id, id)))
    })
    and (every key: AnswerKey {
      key.0 != family_id or identical(a.stories.row(key), b.stories.row(key))
    })
    and every key: ForgottenKey {
      key.0 != family_id or identical(a.forgotten.row(key), b.forgotten.row(key))
    }
}

proof fn same_rows<V: Copy + Owned, By: Indexes<(Text, Text), V>>(
  a: Table<(Text, Text), V, InMemory, By>,
  b: Table<(Text, Text), V, InMemory, By>,
  family_id: Str,
) {
  require every id: Text { identical(a.row((family_id, id)), b.row((family_id, id))) }

  claim identical(rows_of(a, family_id), rows_of(b, family_id))

  same_members_sorted(rows_of(a, family_id), rows_of(b, family_id), (x, y) => x.0 < y.0)
}

proof fn same_stories(a: State, b: State, family_id: Str) {
  require agree_on(a, b, family_id)

  claim identical(story_rows(a, family_id), story_rows(b, family_id))

  same_members_sorted(story_rows(a, family_id), story_rows(b, family_id), (x, y) => x.0 < y.0)
}

proof fn same_forgotten(a: State, b: State, family_id: Str) {
  require agree_on(a, b, family_id)

  claim identical(forgotten_rows(a, family_id), forgotten_rows(b, family_id))

  same_members_sorted(
    forgotten_rows(a, family_id),
    forgotten_rows(b, family_id),
    (x, y) => x.0 < y.0,
  )
}

pub proof fn same_people(a: State, b: State, viewer: Viewer) {
  require agree_on(a, b, viewer.family_id)

  claim identical(relatives(a, viewer), relatives(b, viewer))
  claim identical(newcomers(a, viewer), newcomers(b, viewer))

  same_rows(a.relatives, b.relatives, viewer.family_id)
}

pub proof fn same_organizers(a: State, b: State, viewer: Viewer) {
  require agree_on(a, b, viewer.family_id)

  claim organizes_alone(a, viewer) == organizes_alone(b, viewer)

  spec ours = viewer.family_id
  same_members_sorted(counted(a, ours, :organizer), counted(b, ours, :organizer), (x, y) => x < y)
  same_members_sorted(counted(a, ours, :member), counted(b, ours, :member), (x, y) => x < y)
}

// The rows that `organizes_alone` counts. Only the lemma above calls this, since two counts are
// only known to agree if two lists do.
fn counted(db: State, family_id: Str, standing: Standing) -> List<RelativeKey> {
  proved require standing.is_in()
  claim result.strictly_sorted((a, b) => a < b)
  claim every key: RelativeKey {
    result.has(key) == (key.0 == family_id and db.relatives.row(key)?.standing == standing)
  }

  claim result.size
    == if standing == :organizer {
      db.relatives.rows_with(it => it.organizers, family_id).size()
    } else {
      db.relatives.rows_with(it => it.members, family_id).size()
    }

  if standing == :organizer {
    db.relatives.all_with_key(it => it.organizers, family_id).keys()
  } else {
    db.relatives.all_with_key(it => it.members, family_id).keys()
  }
}

pub proof fn same_circle(a: State, b: State, viewer: Viewer) {
  require agree_on(a, b, viewer.family_id)

  claim if circle(a, viewer) returns x and circle(b, viewer) returns y { identical(x, y) }

  same_people(a, b, viewer)
  same_rows(a.questions, b.questions, viewer.family_id)
  same_rows(a.visits, b.visits, viewer.family_id)
  same_stories(a, b, viewer.family_id)
  same_forgotten(a, b, viewer.family_id)
}

pub proof fn same_membership(a: State, b: State, user: User) {
  require every id: Text {
    identical(a.relatives.row((id, user.id)), b.relatives.row((id, user.id)))
  }

  require every id: Text {
    a.standing(id, user.id) == :left or a.families.row(id)?.name == b.families.row(id)?.name
  }

  claim if membership(a, user) returns x and membership(b, user) returns y { identical(x, y) }
}

// Whether the answers that this person told or wrote down, in this family, are the same in both.
pub spec fn agree_on_answers(a: State, b: State, family_id: Str, person_id: Str) -> Bool {
  every key: AnswerKey {
    if key.0 == family_id and (key.2 == person_id or key.3 == person_id) {
      identical(a.answers.row(key), b.answers.row(key))
    }
  }
}

pub proof fn same_answer_ids(a: State, b: State, viewer: Viewer) {
  require agree_on_answers(a, b, viewer.family_id, viewer.id)

  claim identical(own_answer_ids(a, viewer), own_answer_ids(b, viewer))

  same_members_sorted(own_answer_keys(a, viewer), own_answer_keys(b, viewer), (x, y) => x < y)
}

pub proof fn same_left_story_ids(a: State, b: State, user: User) {
  require every id: Text {
    a.standing(id, user.id).is_in() == b.standing(id, user.id).is_in()
  }

  require every key: AnswerKey {
    key.2 != user.id or (a.stories.row(key) is none) == (b.stories.row(key) is none)
  }

  claim identical(left_story_ids(a, user), left_story_ids(b, user))

  same_members_sorted(left_story_keys(a, user), left_story_keys(b, user), (x, y) => x < y)
}
