// Writing down an answer, which stays between its teller and its interviewer.
import calls { Edit, Seen }
import server/backend { User }
import server/private_rows { Private }
import ./access { AnswerId, Viewer }
import ./account
import ./questions { Asking }
import ./state { Answer, State, Words }

// An answer as someone saw it when they decided about it. The question is part of that, since "Yes,
// he did" means something else under another.
pub data Wording { key id: AnswerId, asking: Asking, words: Words }

pub data Shown {
  wording: Wording,
  teller: Text,
  interviewer: Text,
  is_teller: Bool,
  may_edit: Bool,
  may_discard: Bool,
}

fn wording_of(db: State, viewer: Viewer, id: AnswerId, answer: Answer) -> Wording {
  asking = questions.asking_of(access.question(db, viewer, id.question_id).topic)
  Wording { id, asking, words: answer.words }
}

// Returns none if there's no such answer, or if it's between two other people.
pub fn shown(db: State, viewer: Viewer, id: AnswerId) -> Shown? {
  answer = try access.find_answer(db, viewer, id)
  Shown {
    wording: wording_of(db, viewer, id, answer),
    teller: account.name_of(db, id.teller_id),
    interviewer: account.name_of(db, id.interviewer_id),
    is_teller: id.teller_id == viewer.id,
    may_edit: access.answer_refusal(db, viewer, id, :change) is none,
    may_discard: access.answer_refusal(db, viewer, id, :discard) is none,
  }
}

// The answers that the user has given or written down.
export query mine(user: User, db: State) -> List<Shown> {
  viewer = access.viewer(db, user)
  access.own_answer_ids(db, viewer).filter_map(id => shown(db, viewer, id))
}

export mutation write(
  user: User,
  edit db: State,
  teller_id: Text,
  question_id: Text,
  words: Words,
) {
  viewer = access.viewer(db, user)
  _ = access.own_visit(db, viewer, teller_id)
  id = AnswerId { question_id, teller_id, interviewer_id: viewer.id }
  check_is_witness(db, viewer, id)
  if access.find_answer(db, viewer, id) is not none {
    fail calls.invalid("You've already written down this answer. Edit that one instead.")
  }

  save(edit db, viewer, id, Answer { words })
}

export mutation revise(user: User, edit db: State, id: AnswerId, change: Edit<Words>) -> Words {
  viewer = access.viewer(db, user)
  answer = access.answer(db, viewer, id, :change)
  words = change.over(answer.words)
  if words != answer.words { save(edit db, viewer, id, Answer { words }) }
  words
}

export mutation discard(user: User, edit db: State, seen: Seen<Wording>) {
  viewer = access.viewer(db, user)
  id = seen.value.id
  seen.check_unchanged(wording_of(db, viewer, id, access.answer(db, viewer, id, :discard)))
  db.answers.remove(viewer.answer_key(id))
}

fn check_is_witness(db: State, viewer: Viewer, id: AnswerId) {
  _ = access.question(db, viewer, id.question_id)
  if not db.is_witness(viewer.family_id, id.teller_id, id.question_id) {
    name = account.name_of(db, id.teller_id)
    fail calls.invalid(
      "By the places and years that are saved now, {name} isn't a witness to this."
    )
  }
}

fn save(edit db: State, viewer: Viewer, id: AnswerId, answer: Answer) {
  db.answers.put(viewer.answer_key(id), Private(id.teller_id, answer))
}
