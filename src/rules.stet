// The rules that `State.rules` lists. Each says whether a change that `user_id` made, from `before`
// to `after`, has kept it.
part of state

// ## The family

// Someone from outside can only take a story of theirs out, take an entry over, or ask to join or
// take that back, which is a change to their own row. `organizers_change_families` covers the
// family's own.
fn families_stay_apart(before: State, after: State, user_id: Str) -> Bool {
  only_own_row = after.relatives.all_changes(before.relatives, ((family_id, person_id), _, _) => {
    person_id == user_id or may_touch(before, after, family_id, person_id, user_id)
  })

  only_own_row
    and after.questions.all_changes(before.questions, (key, _, _) => before.is_in(key.0, user_id))
    and after.visits.all_changes(
      before.visits,
      (key, _, _) => may_touch(before, after, key.0, key.1, user_id),
    )
    and after.answers.all_changes(
      before.answers,
      (key, _, _) => has_a_say(before, after, key, user_id),
    )
    and after.stories.all_changes(
      before.stories,
      (key, _, _) => has_a_say(before, after, key, user_id),
    )
    and after.deleted_revisions.all_changes(
      before.deleted_revisions,
      (key, _, _) => before.is_in(key.0, user_id),
    )
    and after.forgotten.all_changes(
      before.forgotten,
      (key, _, _) => may_touch(before, after, key.0, key.1, user_id),
    )
    and after.cards.all_changes(
      before.cards,
      (key, _, _) => may_touch(before, after, key.0, key.1, user_id),
    )
}

// Whether the user is in the family, or else is taking an entry over, and `id` is one of those two.
fn may_touch(before: State, after: State, family_id: Str, id: Str, user_id: Str) -> Bool {
  before.is_in(family_id, user_id)
    or (entry_taken(before, after, family_id, user_id) is some(entry_id)
      and (id == entry_id or id == user_id))
}

// Whether the user is in the answer's family, or else is only taking their own story out.
fn has_a_say(before: State, after: State, key: AnswerKey, user_id: Str) -> Bool {
  (family_id, _, teller_id, _) = key
  if before.is_in(family_id, user_id) { return true }
  (some(was), some(now)) = (answer_at(before, key), answer_at(after, key)) else return false
  user_id == teller_id
    and before.stories.has(key)
    and not after.stories.has(key)
    and now == Answer { ..was, objection: :kept_private, revision: now.revision }
}

fn State.is_in(self, family_id: Str, person_id: Str) -> Bool {
  @standing(family_id, person_id).is_in()
}

// A family is never removed, since anyone could then start it again, and have its rows.
fn organizers_change_families(before: State, after: State, user_id: Str) -> Bool {
  after.families.all_changes(before.families, (id, old_family, new_family) => {
    old_family is none or (new_family is not none and before.standing(id, user_id) == :organizer)
  })
}

// `entries_are_their_keepers` covers an entry's row, here and in `lives_are_own`.
fn joining_takes_consent(before: State, after: State, user_id: Str) -> Bool {
  after.relatives.all_changes(before.relatives, ((family_id, person_id), _, _) => {
    was = before.standing(family_id, person_id)
    now = after.standing(family_id, person_id)
    if now == was or was.is_entry() or now.is_entry() { return true }
    if person_id == user_id {
      not now.is_in()
        or (after.families.has(family_id) and not before.families.has(family_id))
        or entry_taken(before, after, family_id, user_id) is not none
    } else {
      before.standing(family_id, user_id) == :organizer and was != :left
    }
  })
}

// A decision about someone names their revision, so one that arrives late can't decide a newer
// request. A row is never removed, since its count would then start again.
fn standings_never_come_round(before: State, after: State) -> Bool {
  after.relatives.all_changes(before.relatives, (_, old_row, new_row) => {
    was = old_row else return true
    now = new_row else return false
    now.revision > was.revision or (now.revision == was.revision and now.standing == was.standing)
  })
}

fn has_an_organizer(before: State, after: State) -> Bool {
  after.relatives.all_changes(before.relatives, ((family_id, _), _, _) => {
    is_organized(after, family_id) or not is_organized(before, family_id)
  })
}

// This is true of a family that's about to be started, and the rule above keeps it so.
fn is_organized(db: State, family_id: Str) -> Bool {
  db.relatives.count_by(it => it.organizers, family_id) > 0
    or db.relatives.count_by(it => it.members, family_id) == 0
}

fn requests_can_be_answered(before: State, after: State) -> Bool {
  after.relatives.all_changes(before.relatives, ((family_id, _), _, _) => {
    can_answer_requests(after, family_id) or not can_answer_requests(before, family_id)
  })
}

fn can_answer_requests(db: State, family_id: Str) -> Bool {
  db.relatives.count_by(it => it.organizers, family_id) > 0
    or db.relatives.count_by(it => it.waiting, family_id) == 0
}

fn lives_are_own(before: State, after: State, user_id: Str) -> Bool {
  only_own_memory = after.forgotten.all_changes(
    before.forgotten,
    ((family_id, person_id, _), _, _) => {
      person_id == user_id
        or entry_taken(before, after, family_id, user_id) == person_id
        or (before.standing(family_id, person_id) == :pencilled
          and before.visits.get((family_id, person_id))?.interviewer_id == user_id)
    },
  )

  only_own_memory
    and after.relatives.all_changes(
      before.relatives,
      ((family_id, person_id), old_row, new_row) => {
        if person_id == user_id or new_row?.standing.is_entry() == true { return true }
        (some(was), some(now)) = (old_row, new_row) else return false

        // An organizer can stop the visits to someone who is ill, or has died.
        before.standing(family_id, user_id) == :organizer
          and now == Relative {
            ..was,
            standing: now.standing,
            revision: now.revision,
            takes_visits: now.takes_visits,
            is_rested_by_another: now.is_rested_by_another,
          }
      },
    )
}

fn declining_visits_is_own(before: State, after: State, user_id: Str) -> Bool {
  after.relatives.all_changes(before.relatives, ((_, person_id), old_row, new_row) => {
    person_id == user_id
      or (old_row?.has_declined_visits() else false) == (new_row?.has_declined_visits() else false)
  })
}

// ## Entries

fn entries_are_their_keepers(before: State, after: State, user_id: Str) -> Bool {
  after.relatives.all_changes(before.relatives, ((family_id, id), old_row, new_row) => {
    if not before.standing(family_id, id).is_entry()
        and not after.standing(family_id, id).is_entry() {
      return true
    }

    match (old_row, new_row) {
      (_, none) => false
      (none, some(now)) => before.is_in(family_id, user_id)
        and now.standing == :pencilled
        and now.pencilled_by == user_id
        and not now.is_volunteer
      (some(was), some(now)) => (keeps_entry(before, family_id, id, user_id)
          or entry_taken(before, after, family_id, user_id) == id)
        and now.standing.is_entry()
        and now.pencilled_by == was.pencilled_by
        and now.is_volunteer == was.is_volunteer
    }
  })
}

// Whether this is an entry that the user added, or whose family they organize.
fn keeps_entry(db: State, family_id: Str, id: Str, user_id: Str) -> Bool {
  entry = db.relatives.get((family_id, id)) else return false
  standing = db.standing(family_id, user_id)
  entry.standing == :pencilled
    and (standing == :organizer or (standing == :member and entry.pencilled_by == user_id))
}

// Whether this change removes the entry, or takes it over.
fn is_rubbed_out(before: State, after: State, family_id: Str, id: Str) -> Bool {
  before.standing(family_id, id) == :pencilled and after.standing(family_id, id) == :former_entry
}

fn may_name(db: State, id: Str, user_id: Str) -> Bool {
  if id == user_id { return true }
  ((family_id, _), _) = db.relatives.find(it => it.current, id) else return false
  keeps_entry(db, family_id, id, user_id)
}

// ## Cards

fn cards_are_the_organizers(before: State, after: State, user_id: Str) -> Bool {
  after.cards.all_changes(before.cards, ((family_id, entry_id), _, new_row) => {
    is_organizer = before.standing(family_id, user_id) == :organizer
    card = new_row else return is_organizer or is_rubbed_out(before, after, family_id, entry_id)
    is_organizer
      and card.maker_id == user_id
      and after.standing(family_id, user_id) == :organizer
      and after.standing(family_id, entry_id) == :pencilled
  })
}

// The id of the entry that the user takes over in this change, if they do. That uses up an
// organizer's card and ends the entry, and they get its life as an ordinary relative.
fn entry_taken(before: State, after: State, family_id: Str, user_id: Str) -> Text? {
  if before.relatives.has((family_id, user_id)) { return none }
  newcomer = try after.relatives.get((family_id, user_id))
  takeover = try newcomer.takeover
  key = (family_id, copy takeover.entry_id)
  (card, entry) = (try before.cards.get(key), try before.relatives.get(key))
  is_by_card = before.standing(family_id, card.maker_id) == :organizer
    and takeover.card_maker_id == card.maker_id
    and not after.cards.has(key)
  ends_the_entry = is_rubbed_out(before, after, family_id, takeover.entry_id)
    and after.relatives.get(key)?.takeover == takeover
  inherits = takeover.person_id == user_id
    and newcomer.standing == :member
    and newcomer.life == entry.life
    and newcomer.takes_visits == entry.takes_visits
    and not newcomer.has_declined_visits()
  if is_by_card and ends_the_entry and inherits { takeover.entry_id } else { none }
}

// A note's way to its teller is by this record, so nothing else may write it.
fn takeovers_take_a_card(before: State, after: State, user_id: Str) -> Bool {
  after.relatives.all_changes(before.relatives, ((family_id, id), old_row, new_row) => {
    old_row?.takeover == new_row?.takeover
      or (entry_taken(before, after, family_id, user_id) is some(entry_id)
        and (id == entry_id or id == user_id))
  })
}

fn cards_stop_for_good(before: State, after: State) -> Bool {
  after.relatives.all_changes(before.relatives, (key, old_row, new_row) => {
    match old_row?.standing {
      some(:pencilled) => new_row?.standing == :pencilled or not after.cards.has(key)
      some(:organizer) =>
        new_row?.standing == :organizer or after.cards.count_by(it => it.maker, key) == 0
      else => true
    }
  })
}

// ## Questions

fn questions_are_their_authors(before: State, after: State, user_id: Str) -> Bool {
  after.questions.all_changes(before.questions, ((family_id, _), old_row, new_row) => {
    question = new_row else return false
    standing = before.standing(family_id, user_id)
    author_id = old_row?.author_id else user_id
    question.author_id == author_id
      and (standing == :organizer or (standing == :member and author_id == user_id))
  })
}

// ## Visits

fn visits_are_their_volunteers(before: State, after: State, user_id: Str) -> Bool {
  after.visits.all_changes(before.visits, ((family_id, teller_id), old_row, new_row) => {
    match (old_row, new_row) {
      (none, some(visit)) if teller_id == user_id => entry_taken(before, after, family_id, user_id)
          is some(entry_id)
        and before.visits.get((family_id, entry_id)) == visit
      (none, some(visit)) => visit.interviewer_id == user_id
        and before.standing(family_id, user_id).is_in()
        and before.standing(family_id, teller_id).is_charted()
        and before.relatives.get((family_id, user_id))?.is_volunteer == true
        and before.relatives.get((family_id, teller_id))?.takes_visits == true
      (some(was), some(now)) => was.interviewer_id == user_id and now.interviewer_id == user_id
      (_, none) => old_row?.interviewer_id == user_id
        or teller_id == user_id
        or before.standing(family_id, user_id) == :organizer
        or is_rubbed_out(before, after, family_id, teller_id)
    }
  })
}

// ## Answers

fn answers_stay_with_the_two(before: State, after: State, user_id: Str) -> Bool {
  after.answers.all_changes(before.answers, (key, _, _) => {
    (_, _, teller_id, interviewer_id) = key
    (user_id == teller_id or user_id == interviewer_id) and has_a_say(before, after, key, user_id)
  })
}

fn answers_come_from_witnesses(before: State, after: State, user_id: Str) -> Bool {
  after.answers.all_changes(before.answers, (key, old_row, _) => {
    if old_row is not none { return true }
    (family_id, question_id, teller_id, interviewer_id) = key
    witness_id = before.current_id(family_id, teller_id)
    is_taken_down = before.visits.get((family_id, witness_id))?.interviewer_id == user_id
      and before.is_witness(family_id, witness_id, question_id)
      and is_asked_as_now(after, key)
    interviewer_id == user_id and (is_taken_down or is_passed_on(before, after, key))
  })
}

// Whether this new answer was a note from the entry that its teller took over, and has its words
// and its question.
fn is_passed_on(before: State, after: State, key: AnswerKey) -> Bool {
  (family_id, question_id, teller_id, interviewer_id) = key
  takeover = before.relatives.get((family_id, teller_id))?.takeover else return false
  note_key = (copy family_id, copy question_id, copy takeover.entry_id, copy interviewer_id)
  (some(note), some(now)) = (answer_at(before, note_key), answer_at(after, key)) else return false
  before.is_in(family_id, teller_id)
    and not after.answers.has(note_key)
    and now.words == note.words
    and now.asked_as == note.asked_as
}

fn interviewers_only_reword(before: State, after: State, user_id: Str) -> Bool {
  after.answers.all_changes(before.answers, (key, _, _) => {
    (family_id, _, teller_id, _) = key
    if user_id == teller_id { return true }
    match (answer_at(before, key), answer_at(after, key)) {
      (was, none) => was?.last_approved is none
      (none, some(now)) => now.objection is none
      (some(was), some(now)) => now.words != was.words
        and now.objection is none
        and before.standing(family_id, before.current_id(family_id, teller_id)).is_charted()
    }
  })
}

fn tellers_approve(before: State, after: State, user_id: Str) -> Bool {
  after.stories.all_changes(before.stories, (key, _, new_row) => {
    (family_id, question_id, teller_id, _) = key
    story = new_row else return user_id == teller_id
    user_id == teller_id
      and before.is_witness(family_id, teller_id, question_id)
      and words_of(before, key) == story.words
  })
}

// `last_approved` is what keeps an interviewer from deleting an answer, so every approval has to
// set it, and nothing else may.
fn approvals_are_remembered(before: State, after: State) -> Bool {
  each_is_noted = after.stories.all_changes(before.stories, (key, _, new_row) => {
    new_row is none or answer_at(after, key)?.last_approved == new_row?.words
  })

  each_is_noted and after.answers.all_changes(before.answers, (key, _, _) => {
    now = answer_at(after, key) else return true
    now.last_approved == answer_at(before, key)?.last_approved
      or (after.stories.get(key) is some(story) and now.last_approved == story.words)
  })
}

// An answer's two people are told when its question differs from this, so every approval has to
// save it, and nothing else may. `answers_come_from_witnesses` says what it begins as.
fn approvals_save_the_question(before: State, after: State) -> Bool {
  after.stories.all_changes(before.stories, (key, _, new_row) => {
    new_row is none or is_asked_as_now(after, key)
  })
}

fn questions_are_remembered(before: State, after: State) -> Bool {
  firsts_stay = after.questions.all_changes(before.questions, (_, old_row, new_row) => {
    old_row is none or old_row?.first_topic() == new_row?.first_topic()
  })

  firsts_stay and after.answers.all_changes(before.answers, (key, _, _) => {
    (some(was), some(now)) = (answer_at(before, key), answer_at(after, key)) else return true
    now.asked_as == was.asked_as or (after.stories.has(key) and is_asked_as_now(after, key))
  })
}

fn is_asked_as_now(db: State, key: AnswerKey) -> Bool {
  (family_id, question_id, _, _) = key
  question = db.questions.get((family_id, question_id)) else return false
  answer_at(db, key)?.asked_as == question.topic
}

// A decision names the revision that it's about, so one that arrives late can't undo a newer one.
// Deleting an answer and writing it again are changes too, so no revision ever comes round twice.
fn revisions_rise(before: State, after: State) -> Bool {
  after.answers.all_changes(before.answers, (key, _, _) => has_risen(before, after, key))
    and after.deleted_revisions.all_changes(
      before.deleted_revisions,
      (key, _, _) => has_risen(before, after, key),
    )
}

fn has_risen(before: State, after: State, key: AnswerKey) -> Bool {
  revision_at(after, key) > revision_at(before, key)
}

fn revision_at(db: State, key: AnswerKey) -> Int {
  answer_at(db, key)?.revision else (db.deleted_revisions.get(key) else 0)
}

// An interviewer's edit waits beside the book. If a teller changes their answer and it stays in the
// book, then they've settled on the book's words.
fn book_follows_the_teller(before: State, after: State, user_id: Str) -> Bool {
  after.answers.all_changes(before.answers, (key, _, _) => {
    (_, _, teller_id, _) = key
    story = after.stories.get(key) else return true
    answer = answer_at(after, key) else return false
    answer.objection is none and (user_id != teller_id or answer.words == story.words)
  })
}

// Nothing but the rules may call this, as main.stet claims.
fn answer_at(db: State, key: AnswerKey) -> Answer? {
  stored = try db.answers.get(key)
  stored.read(private_rows.read_as(stored.owner))
}

fn words_of(db: State, key: AnswerKey) -> Words? { answer_at(db, key)?.words }

fn answered_questions_stay(before: State, after: State) -> Bool {
  after.questions.all_changes(before.questions, (key, old_row, new_row) => {
    old_row is none or old_row?.topic == new_row?.topic or after.stories.count_under(key) == 0
  })
}
