// Who may see and do what. Queries and mutations get their rows from these functions, and don't
// test the user themselves.
part family_rows

import calls
import server/backend { User }
import server/private_rows
import server/store { Indexes, InMemory, Table }
import ./account
import ./circle { Circle, Told }
import ./state {
  Answer, AnswerKey, Card, Family, ForgottenKey, Question, Relative, RelativeKey, Standing, State,
  Story, Takeover, Topic, Visit, Words,
}

// ## Getting in

// The user's place in the family that they're in, or are waiting for.
pub data Membership { family_id: Text, family_name: Text, relative: Relative }

pub fn membership(db: State, user: User) -> Membership? { membership_of(db, user.id) }

fn membership_of(db: State, user_id: Str) -> Membership? {
  ((family_id, _), relative) = try db.relatives.find(it => it.current, user_id)
  Membership { family_id, family_name: family_of(db, family_id).name, relative }
}

fn family_of(db: State, id: Str) -> Family {
  db.families.get(id) else panic("a family is never removed")
}

pub fn check_has_no_family(db: State, user_id: Str) {
  if membership_of(db, user_id) is some(current) {
    fail calls.invalid("You're already with {current.family_name}. Leave that family first.")
  }
}

// Whoever has a family's link may see its name, and ask to join.
pub fn name_behind_link(db: State, family_id: Str) -> Text {
  if db.relatives.count_by(it => it.organizers, family_id) == 0 {
    fail calls.not_found("That link doesn't lead to a family. Ask for a new one.")
  }

  family_of(db, family_id).name
}

// Someone who has been let into a family. Only this module can make one, so a query can't skip the
// check, or ask about another family.
pub check Viewer { pub readonly family_id: Text, pub readonly id: Text, is_organizer: Bool }

pub fn viewer(db: State, user: User) -> Viewer {
  claim if succeeds {
    result.id == user.id and db.standing(result.family_id, user.id).is_in()
  }

  Membership { family_id, family_name, relative } =
    membership(db, user) else fail calls.forbidden("Start a family, or ask to join one, first.")
  if not relative.standing.is_in() {
    fail calls.forbidden("You're still waiting to be let into {family_name}.")
  }

  Viewer { family_id, id: user.id, is_organizer: relative.standing == :organizer }
}

// The key of one of the family's rows.
pub fn Viewer.key(self, id: Str) -> (Text, Text) { (@family_id, id) }

pub fn Viewer.own_key(self) -> (Text, Text) { @key(@id) }

pub fn Viewer.may_organize(self) -> Bool { @is_organizer }

fn Viewer.check_organizes(self) {
  if not @is_organizer {
    fail calls.forbidden("Only the family's organizers can do that.")
  }
}

pub fn family_to_change(db: State, viewer: Viewer) -> Family {
  viewer.check_organizes()
  family_of(db, viewer.family_id)
}

// ## People

pub fn own_row(db: State, viewer: Viewer) -> Relative {
  db.relatives.get(viewer.own_key()) else panic("a viewer is in their family")
}

pub fn relative(db: State, viewer: Viewer, id: Str) -> Relative {
  if db.relatives.get(viewer.key(id)) is some(found) and found.standing.is_charted() {
    return found
  }

  fail calls.not_found("There's no such person in your family.")
}

// Everyone who is in the family or is pencilled in, by id.
pub fn relatives(db: State, viewer: Viewer) -> Map<Text, Relative> {
  relatives_where(db, viewer, relative => relative.standing.is_charted())
}

// Those who have asked to join, by id. Only organizers see them.
pub fn newcomers(db: State, viewer: Viewer) -> Map<Text, Relative> {
  relatives_where(db, viewer, relative => viewer.is_organizer and relative.standing == :waiting)
}

fn relatives_where(db: State, viewer: Viewer, wanted: fn(Relative) -> Bool) -> Map<Text, Relative> {
  var found = by_id(rows_of(db.relatives, viewer.family_id))
  found.retain((_, relative) => wanted(relative))
  found
}

// Someone whom an organizer wants to let in, promote, demote or remove.
pub fn relative_to_manage(db: State, viewer: Viewer, id: Str) -> Relative {
  viewer.check_organizes()
  if id == viewer.id {
    fail calls.forbidden("Ask another organizer to change your own role.")
  }

  if db.relatives.get(viewer.key(id)) is some(found)
      and found.standing is :waiting | :member | :organizer {
    return found
  }

  fail calls.not_found("They're no longer in the family, or asking to join it.")
}

pub fn request_to_take_back(db: State, user: User) -> Membership {
  if membership(db, user) is some(own) and own.relative.standing == :waiting { return own }
  fail calls.not_found("You're no longer waiting to be let in.")
}

// Whether the family has other relatives, who would have no organizer without the viewer.
pub fn organizes_alone(db: State, viewer: Viewer) -> Bool {
  viewer.is_organizer
    and db.relatives.count_by(it => it.organizers, viewer.family_id) == 1
    and db.relatives.count_by(it => it.members, viewer.family_id) > 0
}

pub fn check_may_leave(db: State, viewer: Viewer) {
  if organizes_alone(db, viewer) {
    fail calls.invalid("Make someone else an organizer before you leave.")
  }
}

// ## Entries

// Whether this is an entry that the viewer may correct or remove.
pub fn Viewer.keeps(self, saved: Relative) -> Bool {
  saved.standing == :pencilled and (@is_organizer or saved.pencilled_by == @id)
}

fn entry(db: State, viewer: Viewer, id: Str) -> Relative {
  if db.relatives.get(viewer.key(id)) is some(found) and found.standing == :pencilled {
    return found
  }

  fail calls.not_found("They're no longer pencilled in. They may have joined, or been removed.")
}

pub fn entry_to_change(db: State, viewer: Viewer, id: Str) -> Relative {
  saved = entry(db, viewer, id)
  if viewer.keeps(saved) { return saved }
  fail calls.forbidden("Only whoever pencilled them in, or an organizer, can change that.")
}

// The id and the row of an entry, or of the viewer if there's no `entry_id`.
pub fn life_to_change(db: State, viewer: Viewer, entry_id: Text?) -> (Text, Relative) {
  id = entry_id else return (viewer.id, own_row(db, viewer))
  (id, entry_to_change(db, viewer, id))
}

// The id of an entry that the viewer is visiting, or their own if there's no `entry_id`.
pub fn memory_to_change(db: State, viewer: Viewer, entry_id: Text?) -> Text {
  id = entry_id else return viewer.id
  _ = entry(db, viewer, id)
  _ = own_visit(db, viewer, id)
  id
}

// ## Cards

pub fn check_may_make_card(db: State, viewer: Viewer, entry_id: Str) {
  viewer.check_organizes()
  _ = entry(db, viewer, entry_id)
}

// Only organizers see whether an entry has a card.
pub fn card(db: State, viewer: Viewer, entry_id: Str) -> Card? {
  if viewer.is_organizer { db.cards.get(viewer.key(entry_id)) } else { none }
}

pub fn card_to_cancel(db: State, viewer: Viewer, entry_id: Str) -> Card {
  viewer.check_organizes()
  card(db, viewer, entry_id)
    else fail calls.not_found("That card has already been used or stopped.")
}

// Whoever has a card's code may see these two names, and take its entry over.
pub check HeldCard {
  pub readonly family_id: Text,
  pub readonly entry_id: Text,
  pub readonly maker_id: Text,
  pub readonly family_name: Text,
  pub readonly entry_name: Text,
}

// It's the same whether the card is wrong, used, expired or stopped.
const card_refusal = "That card doesn't work. Check the code, or ask for a new card. If you've used it already, sign in."

pub fn held_card(db: State, now: Moment, hash: [u8; 32]) -> HeldCard {
  claim if succeeds {
    db.cards.row((result.family_id, result.entry_id)) is some(saved)
      and saved.hash == hash
      and now < saved.expires_at
      and saved.maker_id == result.maker_id
  }

  refusal = calls.not_found(card_refusal)
  ((family_id, entry_id), found) = db.cards.find(it => it.hash, hash) else fail refusal
  if now >= found.expires_at { fail refusal }
  if db.standing(family_id, entry_id) != :pencilled
      or db.standing(family_id, found.maker_id) != :organizer {
    panic("a card goes when its entry does, or its maker stops being an organizer")
  }

  HeldCard {
    family_id,
    entry_id,
    maker_id: found.maker_id,
    family_name: family_of(db, family_id).name,
    entry_name: account.name_of(db, entry_id),
  }
}

// Returns the entry that the card is for, if this user may take it over.
pub fn entry_to_take_over(db: State, held: HeldCard, user_id: Str) -> Relative {
  check_has_no_family(db, user_id)
  if db.relatives.has((held.family_id, user_id)) {
    fail calls.invalid(
      "You've been in {held.family_name} before, or asked to join it, so you can't use a card. Ask for the family's link instead."
    )
  }

  db.relatives.get((held.family_id, held.entry_id)) else panic("an entry keeps its row")
}

// ## Questions

pub fn question(db: State, viewer: Viewer, id: Str) -> Question {
  db.questions.get(viewer.key(id)) else fail calls.not_found("Your family has no such question.")
}

pub fn may_change_question(viewer: Viewer, saved: Question) -> Bool {
  viewer.is_organizer or saved.author_id == viewer.id
}

pub fn question_to_change(db: State, viewer: Viewer, id: Str) -> Question {
  saved = question(db, viewer, id)
  if may_change_question(viewer, saved) { return saved }
  fail calls.forbidden("Only whoever asked a question, or an organizer, can change it.")
}

// ## Visits

// Returns why the viewer can't plan a visit to this relative, or none if they can.
pub fn visit_refusal(db: State, viewer: Viewer, teller_id: Str) -> Text? {
  if teller_id == viewer.id { return "You can't interview yourself." }
  if db.visits.get(viewer.key(teller_id)) is some(visit) {
    return "{account.name_of(db, visit.interviewer_id)} is already planning to visit them."
  }

  if db.relatives.get(viewer.key(teller_id))?.takes_visits != true {
    return "They aren't able to have visits."
  }

  if not own_row(db, viewer).is_volunteer {
    return "Only volunteers plan visits. You can volunteer under My life."
  }

  none
}

// Returns why an organizer can't start this relative's visits again. It's none if they can, and for
// anyone else.
pub fn restart_refusal(db: State, viewer: Viewer, id: Str, saved: Relative) -> Text? {
  may_rest = viewer.is_organizer or viewer.keeps(saved)
  if not may_rest or id == viewer.id or not saved.has_declined_visits() { return none }
  "{account.name_of(db, id)} chose to have no visits, so only they can undo that."
}

// Returns a relative's row as the viewer's stopping or starting their visits leaves it.
pub fn with_visits(db: State, viewer: Viewer, id: Str, takes_visits: Bool) -> Relative {
  if id == viewer.id {
    return Relative { ..own_row(db, viewer), takes_visits, is_rested_by_another: false }
  }

  // Whoever added an entry speaks for it as an organizer does.
  saved = if db.standing(viewer.family_id, id) == :pencilled {
    entry_to_change(db, viewer, id)
  } else {
    viewer.check_organizes()
    relative(db, viewer, id)
  }

  if restart_refusal(db, viewer, id, saved) is some(reason) {
    if takes_visits { fail calls.forbidden(reason) }
    return saved  // An organizer who agrees with them doesn't make it any less theirs.
  }

  Relative { ..saved, takes_visits, is_rested_by_another: not takes_visits }
}

pub fn own_visit(db: State, viewer: Viewer, teller_id: Str) -> Visit {
  if db.visits.get(viewer.key(teller_id)) is some(visit) and visit.interviewer_id == viewer.id {
    return visit
  }

  fail calls.forbidden("You have no visit to them planned. It may have been called off.")
}

pub fn may_end_visit(viewer: Viewer, teller_id: Str, visit: Visit) -> Bool {
  viewer.is_organizer or viewer.id == teller_id or viewer.id == visit.interviewer_id
}

pub fn visit_to_end(db: State, viewer: Viewer, teller_id: Str) -> Visit {
  visit =
    db.visits.get(viewer.key(teller_id)) else fail calls.not_found("That visit has already ended.")
  if may_end_visit(viewer, teller_id, visit) { return visit }
  fail calls.forbidden("Only those who are meeting, or an organizer, can call a visit off.")
}

// ## Answers

pub data AnswerId { question_id: Text, teller_id: Text, interviewer_id: Text }

pub fn Viewer.answer_key(self, id: AnswerId) -> AnswerKey {
  (@family_id, id.question_id, id.teller_id, id.interviewer_id)
}

pub fn Viewer.is_teller_of(self, id: AnswerId) -> Bool { @id == id.teller_id }

// A note counts as the answer from whoever took its entry over. Given the id of either, this
// returns the other's.
pub fn counterpart(db: State, viewer: Viewer, id: AnswerId) -> AnswerId? {
  match db.identity(viewer.family_id, id.teller_id) {
    :taken_over_entry(takeover) => AnswerId { ..id, teller_id: takeover.person_id }
    :joined_by_card(takeover) => AnswerId { ..id, teller_id: takeover.entry_id }
    :entry | :removed_entry | :other => none
  }
}

// Returns how a note's teller joined, if they have and are still in the family.
pub fn takeover_for_note(db: State, viewer: Viewer, id: AnswerId) -> Takeover? {
  claim if result is some(found) {
    found.entry_id == id.teller_id
      and db.standing(viewer.family_id, found.entry_id) == :former_entry
      and db.standing(viewer.family_id, found.person_id).is_in()
      and db.relatives.row((viewer.family_id, found.person_id))?.takeover == found
  }

  :taken_over_entry(takeover) = db.identity(viewer.family_id, id.teller_id) else return none
  if takeover.entry_id != id.teller_id
      or db.standing(viewer.family_id, id.teller_id) != :former_entry
      or db.identity(viewer.family_id, takeover.person_id) != :joined_by_card(takeover) {
    panic("a takeover ends its entry, and is saved on both of their rows")
  }

  // Every screen asks this of each note, so it doesn't copy the teller's homes.
  standing = try db.relatives.read(viewer.key(takeover.person_id), teller => teller.standing)
  if standing.is_in() { takeover } else { none }
}

pub fn own_answer_ids(db: State, viewer: Viewer) -> List<AnswerId> {
  keys = own_answer_keys(db, viewer)
  keys.map(key => AnswerId { question_id: key.1, teller_id: key.2, interviewer_id: key.3 })
}

fn own_answer_keys(db: State, viewer: Viewer) -> List<AnswerKey> {
  claim result.strictly_sorted((a, b) => a < b)
  claim every key: AnswerKey {
    result.has(key)
      == (key.0 == viewer.family_id
        and (key.2 == viewer.id or key.3 == viewer.id)
        and db.answers.row(key) is not none)
  }

  db.answers.all_with_key(it => it.party, viewer.own_key()).keys()
}

// This is a query's only way to look inside a saved answer, as main.stet claims. Anyone but its two
// people gets none, whether or not there is one.
pub fn find_answer(db: State, viewer: Viewer, id: AnswerId) -> Answer? {
  claim if result is not none { viewer.id == id.teller_id or viewer.id == id.interviewer_id }
  claim if result is some(found) {
    db.answers.row((viewer.family_id, id.question_id, id.teller_id, id.interviewer_id)) is some(row)
      and row.read(private_rows.read_as(row.owner)) == found
  }

  if viewer.id != id.teller_id and viewer.id != id.interviewer_id { return none }
  stored = try db.answers.get(viewer.answer_key(id))
  stored.read(private_rows.read_as(stored.owner))
}

pub fn words_in_book(db: State, viewer: Viewer, id: AnswerId) -> Words? {
  db.stories.get(viewer.answer_key(id))?.words
}

// To decide is to approve, to keep the old words, to take an approval back, or to ask for a change.
pub type AnswerAction = change | discard | pass_on | decide

// Returns why one of an answer's two people may not do `action` to it, or none if they may. The
// page asks this too, so it offers only what the server would allow.
pub fn answer_refusal(
  db: State,
  viewer: Viewer,
  id: AnswerId,
  saved: Answer,
  action: AnswerAction,
) -> Str? {
  if viewer.is_teller_of(id) { return none }
  match action {
    :decide => "Only the person who told it can decide that."

    // Passing a note on deletes it from under its entry's id, so it takes the same right.
    :discard | :pass_on
      if saved.last_approved is not none or db.stories.has(viewer.answer_key(id)) =>
        "Once an answer has been approved, only its teller can delete it."
    :change
      if not db.standing(viewer.family_id, db.current_id(viewer.family_id, id.teller_id))
        .is_charted() => "Its teller has left the family, so nobody could approve a change."
    else => none
  }
}

pub fn answer(db: State, viewer: Viewer, id: AnswerId, action: AnswerAction) -> Answer {
  saved = find_answer(db, viewer, id)
    else fail calls.not_found("You have no such answer. It may have been deleted.")
  if answer_refusal(db, viewer, id, saved, action) is some(reason) { fail calls.forbidden(reason) }
  saved
}

// ## A teller's own stories, whether or not they're still in the family

// It has no room for a teller, so it can only name one of the caller's own.
pub data StoryId { family_id: Text, question_id: Text, interviewer_id: Text }

pub fn story_key(user: User, id: StoryId) -> AnswerKey {
  (id.family_id, id.question_id, user.id, id.interviewer_id)
}

// The user's stories in the families that they aren't in.
pub fn left_story_ids(db: State, user: User) -> List<StoryId> {
  keys = left_story_keys(db, user)
  keys.map(key => StoryId { family_id: key.0, question_id: key.1, interviewer_id: key.3 })
}

fn left_story_keys(db: State, user: User) -> List<AnswerKey> {
  claim result.strictly_sorted((a, b) => a < b)
  claim every key: AnswerKey {
    result.has(key)
      == (key.2 == user.id
        and db.stories.row(key) is not none
        and not db.standing(key.0, user.id).is_in())
  }

  keys = db.stories.all_with_key(it => it.teller, user.id).keys()
  keys.filter(key => not db.standing(key.0, user.id).is_in())
}

// All that someone who has left may see of a family.
pub data OwnStory { family_name: Text, topic: Topic, words: Words }

pub fn own_story(db: State, user: User, id: StoryId) -> OwnStory? {
  story = try db.stories.get(story_key(user, id))
  asked = db.questions.get((id.family_id, id.question_id)) else panic("a question is never removed")
  OwnStory { family_name: family_of(db, id.family_id).name, topic: asked.topic, words: story.words }
}

// The answer may have an edit that waits, so it's only for saving again, and not for showing.
pub fn answer_to_take_out(db: State, user: User, id: StoryId) -> Answer {
  spec own_key = (id.family_id, id.question_id, user.id, id.interviewer_id)
  claim if succeeds {
    db.stories.row(own_key) is not none
      and db.answers.row(own_key) is some(row)
      and row.read(private_rows.read_as(row.owner)) == result
  }

  key = story_key(user, id)
  if not db.stories.has(key) { fail calls.not_found("That story is no longer in the book.") }
  stored = db.answers.get(key) else panic("a story goes when its answer does")
  stored.read(private_rows.read_as(stored.owner)) else panic("its owner can read it")
}
