// Writing down an answer, which stays between its teller and its interviewer until the teller
// approves it. One that's written down for an entry is a note, which is its interviewer's alone.
import calls { Edit, Seen }
import server/backend { Now, User }
import server/private_rows { Private }
import ./access { AnswerId, Viewer }
import ./account
import ./questions { Asking }
import ./state { Answer, AnswerKey, Objection, Question, Request, State, Story, Topic, Words }

// An answer as someone saw it when they decided about it. The question is part of that, since "Yes,
// he did" means something else under another. So is the revision, since they may have made
// another decision about the same words while this one was on its way.
pub data Wording { key id: AnswerId, asking: Asking, words: Words, revision: Int }

// What an interviewer needs in order to check that it's really the teller who has joined.
pub data Arrival { name: Text, card_maker: Text, used_at: Moment }

// While an interviewer's edit waits, the book still has the words that were last approved.
pub type Stage =
  | awaiting_approval
  | change_requested(Request)
  | kept_private
  | approved
  | edit_waiting
  | note
  | ready_note(Arrival)
  | stranded_note  // Its entry has been removed, or whoever took that over has left.

pub data Shown {
  wording: Wording,
  stage: Stage,
  last_approved: Words?,
  earlier_asking: Asking?,  // the question as it was, if it has changed under the answer
  teller: Text,
  interviewer: Text,
  is_teller: Bool,
  is_my_turn: Bool,
  may_edit: Bool,
  may_discard: Bool,
}

fn question_of(db: State, viewer: Viewer, id: AnswerId) -> Question {
  db.questions.get(viewer.key(id.question_id)) else panic("a question is never removed")
}

fn wording_of(id: AnswerId, question: Question, answer: Answer) -> Wording {
  Wording {
    id,
    asking: questions.asking_of(question.topic),
    words: answer.words,
    revision: answer.revision,
  }
}

fn earlier_asking(question: Question, answer: Answer) -> Asking? {
  spec was = answer.asked_as else question.first_topic()
  claim match result {
    none => questions.shows(questions.asking_of(was), question.topic)
    some(asking) => questions.shows(asking, was) and not questions.shows(asking, question.topic)
  }

  earlier = questions.asking_of(answer.asked_as else question.first_topic())
  if earlier == questions.asking_of(question.topic) { none } else { earlier }
}

fn stage_of(db: State, viewer: Viewer, id: AnswerId, answer: Answer) -> Stage {
  match db.identity(viewer.family_id, id.teller_id) {
    :entry => :note
    :removed_entry => :stranded_note
    :taken_over_entry(_) => stage_after_takeover(db, viewer, id)
    :joined_by_card(_) | :other => stage_of_approval(db, viewer, id, answer)
  }
}

fn stage_after_takeover(db: State, viewer: Viewer, id: AnswerId) -> Stage {
  takeover = access.takeover_for_note(db, viewer, id) else return :stranded_note
  :ready_note(Arrival {
    name: account.name_of(db, takeover.person_id),
    card_maker: account.name_of(db, takeover.card_maker_id),
    used_at: takeover.used_at,
  })
}

fn stage_of_approval(db: State, viewer: Viewer, id: AnswerId, answer: Answer) -> Stage {
  if access.words_in_book(db, viewer, id) is some(shared) {
    return if shared == answer.words { :approved } else { :edit_waiting }
  }

  match answer.objection {
    none => :awaiting_approval
    some(:change_requested(request)) => :change_requested(request)
    some(:kept_private) => :kept_private
  }
}

fn is_my_turn(db: State, viewer: Viewer, id: AnswerId, answer: Answer, stage: Stage) -> Bool {
  if viewer.is_teller_of(id) { return stage is :awaiting_approval | :edit_waiting }
  stage is :change_requested(_) | :ready_note(_)
    and access.answer_refusal(db, viewer, id, answer, :change) is none
}

// Returns none if there's no such answer, or if it's between two other people.
pub fn shown(db: State, viewer: Viewer, id: AnswerId) -> Shown? {
  answer = try access.find_answer(db, viewer, id)
  question = question_of(db, viewer, id)
  stage = stage_of(db, viewer, id, answer)
  Shown {
    wording: wording_of(id, question, answer),
    stage,
    last_approved: answer.last_approved,
    earlier_asking: earlier_asking(question, answer),
    teller: account.name_of(db, id.teller_id),
    interviewer: account.name_of(db, id.interviewer_id),
    is_teller: viewer.is_teller_of(id),
    is_my_turn: is_my_turn(db, viewer, id, answer, stage),
    may_edit: access.answer_refusal(db, viewer, id, answer, :change) is none,
    may_discard: access.answer_refusal(db, viewer, id, answer, :discard) is none,
  }
}

// The same, or else the note that counts as that answer.
pub fn shown_or_noted(db: State, viewer: Viewer, id: AnswerId) -> Shown? {
  if shown(db, viewer, id) is some(answer) { return answer }
  shown(db, viewer, try access.counterpart(db, viewer, id))
}

pub fn own_answers(db: State, viewer: Viewer) -> List<Shown> {
  access.own_answer_ids(db, viewer)
    .map(id => shown(db, viewer, id) else panic("it's the viewer's own"))
}

// Every screen asks this after every save, so it holds just one answer's words at a time.
pub fn count_waiting_for(db: State, viewer: Viewer) -> Int {
  turns = access.own_answer_ids(db, viewer).map(id => waits_for(db, viewer, id))
  turns.count(is_mine => is_mine)
}

fn waits_for(db: State, viewer: Viewer, id: AnswerId) -> Bool {
  answer = access.find_answer(db, viewer, id) else panic("it's the viewer's own")
  is_my_turn(db, viewer, id, answer, stage_of(db, viewer, id, answer))
}

// The answers that the user has given or written down, beginning with those that wait for them.
export query mine(user: User, db: State) -> List<Shown> {
  answers = own_answers(db, access.viewer(db, user))
  answers.sorted_by(answer => (not answer.is_my_turn, answer.stage == :approved))
}

// Words that are sent under an entry's id are a note, even if it has been taken over since. Their
// interviewer may not know that, and whoever used the card could be anyone.
export mutation write(
  user: User,
  edit db: State,
  teller_id: Text,
  question_id: Text,
  words: Words,
) {
  // The words are saved under the id that they were sent with, and nowhere else.
  spec asker = access.viewer(old db, user)
  claim if succeeds {
    db.answers.differs_only_at((old db).answers, (asker.family_id, question_id, teller_id, user.id))
  }

  // A note and an answer count as one.
  claim if succeeds
      and (old db).relatives.row((asker.family_id, teller_id)) is some(teller)
      and teller.takeover is some(takeover) {
    other_id = if teller.standing.is_entry() { takeover.person_id } else { takeover.entry_id }
    (old db).answers.row((asker.family_id, question_id, other_id, user.id)) is none
  }

  viewer = access.viewer(db, user)
  witness_id = db.current_id(viewer.family_id, teller_id)
  _ = access.own_visit(db, viewer, witness_id)
  id = AnswerId { question_id, teller_id, interviewer_id: viewer.id }
  check_is_witness(db, viewer, AnswerId { ..id, teller_id: witness_id })
  question = access.question(db, viewer, question_id)
  if question.is_set_aside and not db.is_answered(viewer.key(question_id)) {
    fail calls.invalid("That question has been set aside. Ask whoever posted it to reopen it.")
  }

  check_is_unwritten(db, viewer, id)
  if access.counterpart(db, viewer, id) is some(other) { check_is_unwritten(db, viewer, other) }
  begin(edit db, viewer.answer_key(id), words, question.topic)
}

fn check_is_unwritten(db: State, viewer: Viewer, id: AnswerId) {
  if access.find_answer(db, viewer, id) is not none {
    fail calls.invalid("You've already written down this answer. Edit that one instead.")
  }
}

// Makes a note an answer that waits for its teller's approval.
export mutation pass_on(user: User, edit db: State, seen: Seen<Wording>) {
  // It's the interviewer's choice, about the note that they saw, and it adds nothing to the book.
  claim if succeeds {
    user.id == seen.value.id.interviewer_id
      and is_current(old db, access.viewer(old db, user), seen.value)
  }

  claim every key: AnswerKey { db.stories.row(key) == (old db).stories.row(key) }
  claim if succeeds {
    is_handed_over(old db, db, access.viewer(old db, user), seen.value.id)
  }

  viewer = access.viewer(db, user)
  note_id = seen.value.id
  note = as_seen(db, viewer, seen, :pass_on)
  takeover = access.takeover_for_note(db, viewer, note_id) else fail calls.invalid(
    "Only a note can be passed on, and only while its teller is in the family."
  )
  id = AnswerId { ..note_id, teller_id: takeover.person_id }
  check_is_unwritten(db, viewer, id)
  (note_key, key) = (viewer.answer_key(note_id), viewer.answer_key(id))
  delete(edit db, note_key, note)
  begin(edit db, key, note.words, note.asked_as)
}

// Whether the note's words and question are now an answer from whoever took its entry over.
spec fn is_handed_over(before: State, after: State, viewer: Viewer, id: AnswerId) -> Bool {
  note = access.find_answer(before, viewer, id) else return false
  teller_id = before.current_id(viewer.family_id, id.teller_id)
  answer = access.find_answer(after, viewer, AnswerId { ..id, teller_id }) else return false
  before.standing(viewer.family_id, id.teller_id) == :former_entry
    and before.standing(viewer.family_id, teller_id).is_in()
    and answer.words == note.words
    and answer.asked_as == note.asked_as
}

export mutation revise(user: User, edit db: State, id: AnswerId, change: Edit<Words>) -> Words {
  // A teller's own edit takes their story out, even if it goes back to the words in the book.
  spec was = access.find_answer(old db, access.viewer(old db, user), id)
  claim if succeeds and user.id == id.teller_id and was?.words != result {
    db.stories.row(access.viewer(old db, user).answer_key(id)) is none
  }

  viewer = access.viewer(db, user)
  answer = access.answer(db, viewer, id, :change)
  words = change.over(answer.words)
  if words != answer.words {
    key = viewer.answer_key(id)
    save(edit db, key, Answer { ..answer, words, objection: none })
    if viewer.is_teller_of(id) { db.stories.remove(key) }
  }

  words
}

export mutation approve(user: User, now: Now, edit db: State, seen: Seen<Wording>) {
  // The book gains just the words that the teller was shown, under the question that they saw.
  spec key = access.viewer(old db, user).answer_key(seen.value.id)
  claim if succeeds {
    user.id == seen.value.id.teller_id
      and db.stories.row(key)?.words == seen.value.words
      and is_asked_as(db, key.0, seen.value)
  }

  // Nothing has been done to the answer since they saw it, such as to keep it private.
  claim if succeeds { is_current(old db, access.viewer(old db, user), seen.value) }

  claim if succeeds {
    every other: AnswerKey {
      other == key or db.stories.row(other) == (old db).stories.row(other)
    }
  }

  viewer = access.viewer(db, user)
  id = seen.value.id
  answer = as_seen(db, viewer, seen, :decide)
  check_is_witness(db, viewer, id)
  save(edit db, viewer.answer_key(id), Answer {
    ..answer,
    objection: none,
    last_approved: answer.words,
    asked_as: question_of(db, viewer, id).topic,
  })

  db.stories.put(viewer.answer_key(id), Story(answer.words, now))
}

// Drops an interviewer's edit.
export mutation keep_old_words(user: User, edit db: State, seen: Seen<Wording>) {
  // Not even a story's date changes, from which the family could tell that there had been an edit.
  claim identical(db.stories, (old db).stories)

  // It's the teller's choice, about the edit that they saw.
  claim if succeeds {
    user.id == seen.value.id.teller_id
      and is_current(old db, access.viewer(old db, user), seen.value)
  }

  viewer = access.viewer(db, user)
  id = seen.value.id
  answer = as_seen(db, viewer, seen, :decide)
  words = access.words_in_book(db, viewer, id)
    else fail calls.invalid("This isn't in the book, so there are no old words to keep.")
  if words == answer.words { fail calls.invalid("No change is waiting.") }
  save(edit db, viewer.answer_key(id), Answer { ..answer, words, objection: none })
}

// Taking words back is always safe, so this doesn't ask whether they're the ones that were shown.
export mutation make_private(user: User, edit db: State, id: AnswerId) {
  viewer = access.viewer(db, user)
  answer = access.answer(db, viewer, id, :decide)
  object_to(edit db, viewer.answer_key(id), answer, :kept_private)
}

export mutation request_change(user: User, edit db: State, seen: Seen<Wording>, request: Request) {
  claim if succeeds { is_current(old db, access.viewer(old db, user), seen.value) }

  viewer = access.viewer(db, user)
  answer = as_seen(db, viewer, seen, :decide)
  object_to(edit db, viewer.answer_key(seen.value.id), answer, :change_requested(request))
}

export mutation discard(user: User, edit db: State, seen: Seen<Wording>) {
  claim if succeeds { is_current(old db, access.viewer(old db, user), seen.value) }

  viewer = access.viewer(db, user)
  answer = as_seen(db, viewer, seen, :discard)
  delete(edit db, viewer.answer_key(seen.value.id), answer)
}

// Returns the answer, if the viewer may do `action` to it and it's still as they saw it.
fn as_seen(db: State, viewer: Viewer, seen: Seen<Wording>, action: access.AnswerAction) -> Answer {
  claim if succeeds {
    access.find_answer(db, viewer, seen.value.id) == result
      and result.revision == seen.value.revision
      and result.words == seen.value.words
      and is_asked_as(db, viewer.family_id, seen.value)
  }

  id = seen.value.id
  answer = access.answer(db, viewer, id, action)
  seen.check_unchanged(wording_of(id, question_of(db, viewer, id), answer))
  answer
}

// Whether nothing has been done to the answer since `wording` was shown.
spec fn is_current(db: State, viewer: Viewer, wording: Wording) -> Bool {
  access.find_answer(db, viewer, wording.id)?.revision == wording.revision
}

// Whether the saved question is the one in `wording`.
spec fn is_asked_as(db: State, family_id: Str, wording: Wording) -> Bool {
  saved = db.questions.row((family_id, wording.id.question_id)) else return false
  questions.shows(wording.asking, saved.topic)
}

fn check_is_witness(db: State, viewer: Viewer, id: AnswerId) {
  _ = access.question(db, viewer, id.question_id)
  if not db.is_witness(viewer.family_id, id.teller_id, id.question_id) {
    name = account.name_of(db, id.teller_id)
    fail calls.invalid(
      "By the places and years that are saved now, {name} isn't a witness to this."
    )
  }
}

// A teller who objects to an answer doesn't approve of it, so this takes it out of the book too.
pub fn object_to(edit db: State, key: AnswerKey, answer: Answer, objection: Objection) {
  save(edit db, key, Answer { ..answer, objection })
  db.stories.remove(key)
}

fn begin(edit db: State, key: AnswerKey, words: Words, asked_as: Topic?) {
  spec reached = (old db).deleted_revisions.row(key) else 0
  claim db.answers.differs_only_at((old db).answers, key)
  claim db.deleted_revisions.differs_only_at((old db).deleted_revisions, key)
  claim db.answers.row(key) is some(row)
    and row.read(private_rows.read_as(row.owner))
      == Answer { words, revision: reached + 1, asked_as }

  if db.stories.has(key) { panic("a story goes when its answer does") }
  revision = db.deleted_revisions.get(key) else 0
  db.deleted_revisions.remove(key)
  save(edit db, key, Answer { words, revision, asked_as })
}

fn delete(edit db: State, key: AnswerKey, answer: Answer) {
  claim db.answers.differs_only_at((old db).answers, key) and db.answers.row(key) is none
  claim db.deleted_revisions.differs_only_at((old db).deleted_revisions, key)

  db.deleted_revisions.put(key, answer.revision + 1)
  db.answers.remove(key)
  db.stories.remove(key)
}

fn save(edit db: State, key: AnswerKey, answer: Answer) {
  (_, _, teller_id, _) = key
  db.answers.put(key, Private(teller_id, Answer { ..answer, revision: answer.revision + 1 }))
}
