// What the server saves. Rows are held in memory, and each change is synced to a log on disk before
// the reply is sent. rules.stet says how they may change, and access.stet who may see them.
part rules

import time
import server/members
import server/private_rows { Private }
import server/saved_state
import server/store
import ./places { Atlas }
import ./roles { Role }
import ./witness { Event, Life }

// A form shows the message that follows each `where`.
pub type UserName = Text
  where not it.is_blank() and it.char_count() <= 100, "Enter a name of up to 100 characters."

pub type FamilyName = Text
  where not it.is_blank() and it.char_count() <= 60, "Enter a name of up to 60 characters."

pub data Family { name: FamilyName, atlas: Atlas = Atlas() }

// Someone who has left keeps their row, since the family book may still quote them. An entry is a
// relative with no account, whose id is nobody's. It keeps its row too, for the sake of its notes.
pub type Standing = waiting | member | organizer | left | pencilled | former_entry

pub fn Standing.is_in(self) -> Bool {
  // The rules and the code both call this, so only this claim would notice a mistake in it.
  claim result == (self == :member or self == :organizer)

  self is :member | :organizer
}

// Whether they're matched with questions, and can be visited.
pub fn Standing.is_charted(self) -> Bool {
  claim result == (self != :waiting and self != :left and self != :former_entry)

  self is :member | :organizer | :pencilled
}

pub fn Standing.is_entry(self) -> Bool {
  claim result == (not @is_in() and self != :waiting and self != :left)

  self is :pencilled | :former_entry
}

pub type Relation = Text where it.char_count() <= 80, "Keep this to 80 characters."

// The use of a card. It's saved on the entry's row, and on that of the person who took it over.
pub type Takeover {
  pub readonly entry_id: Text,
  pub readonly person_id: Text,
  pub readonly card_maker_id: Text,
  pub readonly used_at: Moment,
}

pub Takeover is store.Row

// Only cards.take_over calls this, as main.stet claims.
pub fn Takeover.new(
  entry_id: Str,
  person_id: Str,
  card_maker_id: Str,
  used_at: Moment,
) -> Takeover {
  Takeover { entry_id, person_id, card_maker_id, used_at }
}

pub data Relative {
  standing: Standing,
  email: Text = "",         // This lets an organizer tell who is really asking to join.
  relation: Relation = "",  // such as "Grandma's younger sister"
  life: Life? = none,
  is_volunteer: Bool = false,
  takes_visits: Bool = true,

  // Whether a "no visits" was set by an organizer, or by whoever added the entry. Otherwise it's
  // the relative's own.
  is_rested_by_another: Bool = false,
  pencilled_by: Text? = none,  // the id of whoever added an entry
  takeover: Takeover? = none,
  revision: Int = 0,  // Each change of standing raises this, even one that undoes another.
}

pub Relative is store.Row { is_rested_by_another as "is_rested_by_organizer" }

pub fn Relative.with_standing(take self, standing: Standing) -> Relative {
  Relative { ..self, standing, revision: @revision + 1 }
}

pub fn Relative.has_declined_visits(self) -> Bool {
  // The rules and the code both call this too.
  claim result == (not @takes_visits and not @is_rested_by_another)

  not (@takes_visits or @is_rested_by_another)
}

// The family's id, and then the person's.
pub type RelativeKey = (Text, Text)

pub data RelativeIndexes {
  current: store.Index<Text>,     // Finds the one family that a person is in, or is waiting for.
  organizers: store.Index<Text>,  // by family
  members: store.Index<Text>,     // by family
  waiting: store.Index<Text>,     // by family
  pencilled: store.Index<Text>,   // by family
}

pub RelativeIndexes is store.Indexes<RelativeKey, Relative> {
  fn add_keys(edit self, key: RelativeKey, relative: Relative) {
    // The rules and the code both count by these, so only this claim would notice a mistake in one.
    claim every id: Text {
      @organizers.has(id)
          == ((old @organizers).has(id) or (id, relative.standing) == (key.0, :organizer))
        and @members.has(id)
          == ((old @members).has(id) or (id, relative.standing) == (key.0, :member))
        and @waiting.has(id)
          == ((old @waiting).has(id) or (id, relative.standing) == (key.0, :waiting))
    }

    if relative.standing != :left { @current.add_unique(key.1) }
    if relative.standing == :organizer { @organizers.add(key.0) }
    if relative.standing == :member { @members.add(key.0) }
    if relative.standing == :waiting { @waiting.add(key.0) }
    if relative.standing == :pencilled { @pencilled.add(key.0) }
  }
}

pub type Relatives = store.Table<RelativeKey, Relative, store.InMemory, RelativeIndexes>

// What lets someone take an entry over. Only its code's hash is saved, so it can't be shown again.
pub data Card { hash: [u8; 32], maker_id: Text, expires_at: Moment }

pub data CardIndexes { hash: store.Index<[u8; 32]>, maker: store.Index<RelativeKey> }

pub CardIndexes is store.Indexes<RelativeKey, Card> {
  fn add_keys(edit self, key: RelativeKey, card: Card) {
    @hash.add_unique(card.hash)
    @maker.add((key.0, card.maker_id))
  }
}

// By family and entry, so a new card replaces the last. One that's used or stopped is removed.
pub type Cards = store.Table<RelativeKey, Card, store.InMemory, CardIndexes>

pub type QuestionText = Text
  where not it.is_blank() and it.char_count() <= 300, "Enter a question of up to 300 characters."

pub type Background = Text where it.char_count() <= 5_000, "Keep this to 5,000 characters."

// What's being asked. `background` is the story as far as it's known.
pub data Topic { text: QuestionText, background: Background, event: Event }

pub data Question {
  author_id: Text,
  topic: Topic,
  is_set_aside: Bool = false,
  changed_from: Topic? = none,  // The first change saves this, and later ones leave it.
}

// The question as it was asked, or as it stood when answers began to save theirs, if that's later.
pub fn Question.first_topic(self) -> Topic {
  // The rules and the code both call this too.
  claim result == (@changed_from else @topic)

  if @changed_from is some(first) { first } else { @topic }
}

// `date` is none until the two have agreed on one. `id` tells a visit from any later one that's
// just like it, and is blank if it was planned before visits had one.
pub data Visit { interviewer_id: Text, date: time.Date?, id: Text = "" }

// By family and teller, so there's no room for two visits to one relative.
pub type Visits = store.Table<RelativeKey, Visit>

// The ids of the family, the witness and the question.
pub type ForgottenKey = (Text, Text, Text)

// What a witness has said that they don't remember. It lapses if the question is changed, since new
// words may jog their memory.
pub type Forgotten = store.Table<ForgottenKey, Topic>

pub type Words = Text
  where not it.is_blank() and it.char_count() <= 20_000,
    "Write an answer of up to 20,000 characters."

pub type Request = Text
  where not it.is_blank() and it.char_count() <= 1_000,
    "Say what to change, in up to 1,000 characters."

// Why a teller who has read an answer isn't approving it.
pub type Objection = change_requested(Request) | kept_private

// What a teller said, as it now stands. Only they and their interviewer may see it. If its words
// aren't its Story's, they're an edit of the interviewer's that waits for the teller. If its
// teller is an entry, it's a note, and has only its interviewer, since nobody signs in as one.
pub data Answer {
  words: Words,
  objection: Objection? = none,
  last_approved: Words? = none,  // so that the teller can see what has changed since
  revision: Int = 0,             // Each change raises this, even one that undoes another.

  // The question when this was first written down, or last approved. An answer from before that was
  // saved has none, and goes by its question's `first_topic`.
  asked_as: Topic? = none,
}

// An answer's approval, which the whole family may see. It has its own copy of the words, so
// nothing that's shown to the family has to come from the table of answers.
pub type Story { pub readonly words: Words, pub readonly approved_at: Moment }

pub Story is store.Row

// Only answers.approve calls this, as main.stet claims.
pub fn Story.new(words: Words, approved_at: Moment) -> Story { Story { words, approved_at } }

// The ids of the family, the question, the teller and the interviewer. An id of its own would come
// from a counter, whose gaps would give away how many answers there are.
pub type AnswerKey = (Text, Text, Text, Text)

// `party` finds an answer by its family and either of its two people.
pub data AnswerIndexes { party: store.Index<RelativeKey> }

pub AnswerIndexes is store.Indexes<AnswerKey, Private<Answer>> {
  fn add_keys(edit self, key: AnswerKey, _answer: Private<Answer>) {
    (family_id, _, teller_id, interviewer_id) = key
    @party.add((family_id, teller_id))
    @party.add((family_id, interviewer_id))
  }
}

// `teller` finds someone's stories in every family, including those that they've left.
pub data StoryIndexes { teller: store.Index<Text> }

pub StoryIndexes is store.Indexes<AnswerKey, Story> {
  fn add_keys(edit self, key: AnswerKey, _story: Story) {
    (_, _, teller_id, _) = key
    @teller.add(teller_id)
  }
}

pub type State {
  // By user id, or an entry's. Show these to others, and not email addresses.
  pub names: store.Table<Text, UserName> = store.Table(),
  pub families: store.Table<Text, Family> = store.Table(),  // by id
  pub relatives: Relatives = store.Table(),
  pub questions: store.Table<(Text, Text), Question> = store.Table(),  // by family and id
  pub visits: Visits = store.Table(),
  pub answers: store.Table<AnswerKey, Private<Answer>, store.InMemory, AnswerIndexes> =
    store.Table(),
  pub stories: store.Table<AnswerKey, Story, store.InMemory, StoryIndexes> = store.Table(),

  // The revision that each deleted answer had reached. One that takes its place goes on from there.
  pub deleted_revisions: store.Table<AnswerKey, Int> = store.Table(),
  pub forgotten: Forgotten = store.Table(),
  pub cards: Cards = store.Table(),
}

pub State is store.Tables

pub const database = saved_state.Database<State>.new()

// Users sign in with an email address that they've shown is theirs, or with a sign-in name, which
// has no @. account.stet tells the two apart, and `rules` refuses an address that isn't confirmed.
// Their session is in a cookie.
pub const store_options: saved_state.Options = saved_state.Options {
  members: members.Options {
    token_transport: :cookie,
    names: :custom,
    // So that an admin who leaves can be removed by another.
    top_role: Role.admin.rank(),
  },
}

pub State is saved_state.Stored {
  keeps_members = true
  keeps_jobs = true
  staff_role = Role.staff.rank()  // The lowest rank for an export that takes `Staff`.

  // This runs after every change, whichever mutation, job or sign-up made it. If a rule is broken,
  // nothing is saved. Each `proved require` has `stet prove` show that no mutation breaks one.
  fn rules(before: State, after: State, edit tx: saved_state.Tx) {
    // A new table won't compile until it's listed here, as a reminder to give it a rule.
    State {
      names,
      families: _,
      relatives: _,
      questions: _,
      visits: _,
      answers: _,
      stories: _,
      deleted_revisions: _,
      forgotten: _,
      cards: _,
    } = after

    user_id = copy tx.user_id

    only_own_name = names.all_changes(before.names, (id, _, _) => may_name(after, id, user_id))
    tx.guard_rule(
      "only staff can set someone else's name, unless it's an entry's that you keep",
      only_own_name or tx.role >= Role.staff.rank(),
    )

    kept_apart = tx.keeps_rule(
      "only those who are in a family change what's theirs, apart from taking a story out",
      families_stay_apart(before, after, user_id),
    )
    proved require kept_apart

    kept_families = tx.keeps_rule(
      "only an organizer changes a family",
      organizers_change_families(before, after, user_id),
    )
    proved require kept_families

    kept_consent = tx.keeps_rule(
      "nobody gets in unless they ask and are let in",
      joining_takes_consent(before, after, user_id),
    )
    proved require kept_consent

    kept_standings = tx.keeps_rule(
      "each change of standing raises its revision",
      standings_never_come_round(before, after),
    )
    proved require kept_standings

    kept_lives =
      tx.keeps_rule("only you can describe your life", lives_are_own(before, after, user_id))
    proved require kept_lives

    kept_entries = tx.keeps_rule(
      "an entry stays an entry, which only whoever added it or an organizer changes",
      entries_are_their_keepers(before, after, user_id),
    )
    proved require kept_entries

    kept_takeovers = tx.keeps_rule(
      "an entry is only taken over once, by its card",
      takeovers_take_a_card(before, after, user_id),
    )
    proved require kept_takeovers

    kept_cards = tx.keeps_rule(
      "only an organizer makes a card, in their own name, or cancels one",
      cards_are_the_organizers(before, after, user_id),
    )
    proved require kept_cards

    kept_stops = tx.keeps_rule(
      "a card goes when its entry does, or its maker stops being an organizer",
      cards_stop_for_good(before, after),
    )
    proved require kept_stops

    kept_refusals = tx.keeps_rule(
      "only you can decline visits in your own name, or undo that",
      declining_visits_is_own(before, after, user_id),
    )
    proved require kept_refusals

    kept_organizer =
      tx.keeps_rule("a family with anyone in it has an organizer", has_an_organizer(before, after))
    proved require kept_organizer

    kept_requests = tx.keeps_rule(
      "nobody waits for a family that has no organizer",
      requests_can_be_answered(before, after),
    )
    proved require kept_requests

    kept_authors = tx.keeps_rule(
      "only its author or an organizer changes a question",
      questions_are_their_authors(before, after, user_id),
    )
    proved require kept_authors

    kept_visits = tx.keeps_rule(
      "a volunteer plans their own visit, which only those concerned can change",
      visits_are_their_volunteers(before, after, user_id),
    )
    proved require kept_visits

    kept_parties = tx.keeps_rule(
      "only its teller and its interviewer change an answer",
      answers_stay_with_the_two(before, after, user_id),
    )
    proved require kept_parties

    kept_witnesses = tx.keeps_rule(
      "an answer is only taken from a witness by whoever is visiting them, or passed on as a note",
      answers_come_from_witnesses(before, after, user_id),
    )
    proved require kept_witnesses

    kept_limits = tx.keeps_rule(
      "an interviewer only rewords an answer, or deletes one that was never approved",
      interviewers_only_reword(before, after, user_id),
    )
    proved require kept_limits

    kept_approvals = tx.keeps_rule(
      "only the teller approves an answer, as it stood, or takes that back",
      tellers_approve(before, after, user_id),
    )
    proved require kept_approvals

    kept_memory = tx.keeps_rule(
      "an answer remembers the words that were last approved",
      approvals_are_remembered(before, after),
    )
    proved require kept_memory

    kept_approved_askings = tx.keeps_rule(
      "an approval saves the question that it was given under",
      approvals_save_the_question(before, after),
    )
    proved require kept_approved_askings

    kept_askings = tx.keeps_rule(
      "an answer remembers the question that it was written down or last approved under",
      questions_are_remembered(before, after),
    )
    proved require kept_askings

    kept_revisions =
      tx.keeps_rule("each change to an answer raises its revision", revisions_rise(before, after))
    proved require kept_revisions

    kept_book = tx.keeps_rule(
      "a teller's edit, objection or delete takes their story out",
      book_follows_the_teller(before, after, user_id),
    )
    proved require kept_book

    kept_topics = tx.keeps_rule(
      "a question isn't changed while it has an approved answer",
      answered_questions_stay(before, after),
    )
    proved require kept_topics

    // The store only checks this by itself where every account has an address. A sign-up's change
    // is made for its new member.
    is_confirmed = tx.members.get(user_id)?.unconfirmed != true
    tx.guard_rule("nobody takes an email address without confirming it", is_confirmed)
  }
}

// A stranger stands with a family as someone who has left it does.
pub fn State.standing(self, family_id: Str, person_id: Str) -> Standing {
  // The rules and the code both call this too.
  claim result == (@relatives.row((family_id, person_id))?.standing else :left)

  @relatives.get((family_id, person_id))?.standing else :left
}

// Whom an id stands for. An entry and whoever takes it over are one relative with two ids. What's
// written under the entry's is a note, and stays one after the card is used.
pub type Identity =
  | entry
  | removed_entry
  | taken_over_entry(Takeover)
  | joined_by_card(Takeover)
  | other  // anyone else, including a stranger

// All code follows the link between those ids by way of this. The rules and claims that check it
// read the rows for themselves.
pub fn State.identity(self, family_id: Str, id: Str) -> Identity {
  @relatives.read((family_id, id), relative => relative.identity()) else :other
}

fn Relative.identity(self) -> Identity {
  if @takeover is some(takeover) {
    return if @standing.is_entry() {
      :taken_over_entry(takeover)
    } else {
      :joined_by_card(takeover)
    }
  }

  match @standing {
    :pencilled => :entry
    :former_entry => :removed_entry
    else => :other
  }
}

// The id of whoever has taken this entry over. Any other id is returned as it is.
pub fn State.current_id(self, family_id: Str, id: Str) -> Text {
  // The rules and the code both call this too.
  claim if @relatives.row((family_id, id)) is some(entry)
      and entry.standing == :former_entry
      and entry.takeover is some(takeover) {
    result == takeover.person_id
  } else {
    result == id
  }

  // A takeover always ends its entry, but the proofs about suggestions have to hold for any rows.
  if @standing(family_id, id) != :former_entry { return id }
  if @identity(family_id, id) is :taken_over_entry(takeover) { takeover.person_id } else { id }
}

pub fn State.is_witness(self, family_id: Str, person_id: Str, question_id: Str) -> Bool {
  // The rules and the code both call this too.
  claim result
    == (@families.row(family_id) is some(theirs)
      and @relatives.row((family_id, person_id))?.life is some(lived)
      and @questions.row((family_id, question_id)) is some(asked)
      and witness.is_witness(theirs.atlas, lived, asked.topic.event))

  family = @families.get(family_id) else return false
  life = @relatives.get((family_id, person_id))?.life else return false
  question = @questions.get((family_id, question_id)) else return false
  witness.is_witness(family.atlas, life, question.topic.event)
}

pub fn State.is_answered(self, question_key: (Text, Text)) -> Bool {
  claim result == @has_story(question_key.0, question_key.1)

  @stories.count_under(question_key) > 0
}

pub spec fn State.has_story(self, family_id: Str, question_id: Str) -> Bool {
  any key: AnswerKey {
    key.0 == family_id and key.1 == question_id and @stories.row(key) is not none
  }
}
