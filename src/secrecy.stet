// Proofs that a reply depends only on what its caller may see. Nothing calls these. Each sends one
// query to two stores that may differ in everything else, and compares the replies or refusals.
//
// Two runs of a loop are only known to agree if it's in a function of its own, which reads no table
// but `names`. So loop over a Circle, and fetch any answers afterward with a list's `map`.
part secrecy_of_writes

import calls { Edit, Seen }
import server/backend { Now, User }
import ./access { AnswerId, StoryId, Viewer }
import ./account
import ./answers { Wording }
import ./book
import ./cards
import ./circle { Circle }
import ./collected
import ./entries { Named }
import ./family
import ./left_behind
import ./lifelines
import ./lives
import ./overview
import ./place_names
import ./questions { Asking }
import ./state { AnswerKey, Relative, RelativeKey, Request, State, Words }
import ./visits

// The two stores agree on people's names, on the user's own rows, on the name of a family that
// they're waiting for, and on what's shared in one that they're in. Any other family may differ,
// and so may every private answer.
spec fn share_the_same(a: State, b: State, user_id: Str) -> Bool {
  identical(a.names, b.names) and every family_id: Text {
    identical(a.relatives.row((family_id, user_id)), b.relatives.row((family_id, user_id)))
      and match a.standing(family_id, user_id) {
        :left => true
        :waiting | :pencilled | :former_entry =>
          a.families.row(family_id)?.name == b.families.row(family_id)?.name
        :member | :organizer => access.agree_on(a, b, family_id)
      }
  }
}

type Outcome<T, E> = replied(T) | refused(E)

fn outcome<T, E>(query: fn() -> T fails E) -> Outcome<T, E> {
  :replied(query() catch refusal { return :refused(refusal) })
}

proof fn same_view(a: State, b: State, user: User) {
  require share_the_same(a, b, user.id)

  claim if access.membership(a, user) returns x and access.membership(b, user) returns y {
    identical(x, y)
  }

  claim if access.viewer(a, user) returns viewer { access.agree_on(a, b, viewer.family_id) }
  claim if access.viewer(a, user) returns viewer
      and access.circle(a, viewer) returns x
      and access.circle(b, viewer) returns y {
    identical(x, y)
  }

  claim if access.viewer(a, user) returns viewer {
    identical(access.relatives(a, viewer), access.relatives(b, viewer))
  }

  claim if access.viewer(a, user) returns viewer {
    identical(access.newcomers(a, viewer), access.newcomers(b, viewer))
  }

  access.same_membership(a, b, user)
  if access.viewer(a, user) returns viewer {
    access.same_people(a, b, viewer)
    access.same_circle(a, b, viewer)
  }
}

// ## What the whole family sees

pub fn book_keeps_secret(a: State, b: State, user: User) -> ProofOnly<Bool> fails nothing {
  proved require share_the_same(a, b, user.id)
  claim result

  from_a = outcome(() => book.chapters(user, a))
  from_b = outcome(() => book.chapters(user, b))
  proof same_view(a, b, user)
  proof_only(identical(from_a, from_b))
}

pub fn question_list_keeps_secret(a: State, b: State, user: User) -> ProofOnly<Bool> fails nothing {
  proved require share_the_same(a, b, user.id)
  claim result

  from_a = outcome(() => questions.list(user, a))
  from_b = outcome(() => questions.list(user, b))
  proof same_view(a, b, user)
  proof_only(identical(from_a, from_b))
}

pub fn question_keeps_secret(a: State, b: State, user: User, now: Now, id: Text) -> ProofOnly<Bool>
    fails nothing {
  proved require share_the_same(a, b, user.id)
  claim result

  from_a = outcome(() => questions.one(user, now, a, id))
  from_b = outcome(() => questions.one(user, now, b, id))
  proof same_view(a, b, user)
  proof_only(identical(from_a, from_b))
}

pub fn roster_keeps_secret(a: State, b: State, user: User) -> ProofOnly<Bool> fails nothing {
  proved require share_the_same(a, b, user.id)
  claim result

  from_a = outcome(() => family.roster(user, a))
  from_b = outcome(() => family.roster(user, b))
  proof access.same_membership(a, b, user)
  if outcome(() => access.viewer(a, user)) is :replied(viewer) {
    proof access.same_people(a, b, viewer)
    proof access.same_organizers(a, b, viewer)
  }

  proof_only(identical(from_a, from_b))
}

pub fn own_life_keeps_secret(a: State, b: State, user: User) -> ProofOnly<Bool> fails nothing {
  proved require share_the_same(a, b, user.id)
  claim result

  from_a = outcome(() => lives.mine(user, a))
  from_b = outcome(() => lives.mine(user, b))
  proof same_view(a, b, user)
  proof_only(identical(from_a, from_b))
}

pub fn lifelines_keeps_secret(a: State, b: State, user: User, now: Now) -> ProofOnly<Bool>
    fails nothing {
  proved require share_the_same(a, b, user.id)
  claim result

  from_a = outcome(() => lifelines.everyone(user, now, a))
  from_b = outcome(() => lifelines.everyone(user, now, b))
  proof same_view(a, b, user)
  proof_only(identical(from_a, from_b))
}

pub fn known_places_keeps_secret(a: State, b: State, user: User) -> ProofOnly<Bool> fails nothing {
  proved require share_the_same(a, b, user.id)
  claim result

  from_a = outcome(() => place_names.known(user, a))
  from_b = outcome(() => place_names.known(user, b))
  proof same_view(a, b, user)
  proof_only(identical(from_a, from_b))
}

pub fn gazetteer_keeps_secret(a: State, b: State, user: User) -> ProofOnly<Bool> fails nothing {
  proved require share_the_same(a, b, user.id)
  claim result

  from_a = outcome(() => place_names.gazetteer(user, a))
  from_b = outcome(() => place_names.gazetteer(user, b))
  proof same_view(a, b, user)
  proof_only(identical(from_a, from_b))
}

// Only for an organizer do the stores have to agree on the entry's card.
pub fn entry_keeps_secret(a: State, b: State, user: User, now: Now, id: Text) -> ProofOnly<Bool>
    fails nothing {
  proved require share_the_same(a, b, user.id)
  proved require every family_id: Text {
    a.standing(family_id, user.id) != :organizer
      or a.cards.row((family_id, id)) == b.cards.row((family_id, id))
  }

  claim result

  from_a = outcome(() => entries.one(user, now, a, id))
  from_b = outcome(() => entries.one(user, now, b, id))
  proof access.same_membership(a, b, user)
  proof_only(identical(from_a, from_b))
}

// ## What a card's holder sees

// The stores agree on which entry the code opens, if any, and on its name and its family's. So a
// card that has been used or stopped in one may never have been made in the other.
spec fn open_the_same(a: State, b: State, now: Moment, code: Str) -> Bool {
  every key: RelativeKey {
    cards.opens(a, now, code, key) == cards.opens(b, now, code, key)
      and if cards.opens(a, now, code, key) {
        a.families.row(key.0)?.name == b.families.row(key.0)?.name
          and a.names.row(key.1) == b.names.row(key.1)
      }
  }
}

proof fn same_card(a: State, b: State, now: Moment, code: Str) {
  require open_the_same(a, b, now, code)

  spec hash = cards.hash_of(code)
  claim if access.held_card(a, now, hash) returns x and access.held_card(b, now, hash) returns y {
    x.family_id == y.family_id and x.entry_id == y.entry_id and x.family_name == y.family_name
  }
}

pub fn card_keeps_secret(a: State, b: State, user: User?, now: Now, code: Text) -> ProofOnly<Bool>
    fails nothing {
  proved require open_the_same(a, b, now, code)
  claim result

  from_a = outcome(() => cards.face(user, now, a, code))
  from_b = outcome(() => cards.face(user, now, b, code))
  proof_only(identical(from_a, from_b))
}

pub fn own_name_keeps_secret(a: State, b: State, user: User?) -> ProofOnly<Bool> fails nothing {
  proved require if user is some(own) { a.names.row(own.id) == b.names.row(own.id) }
  claim result

  proof_only(account.name_if_signed_in(user, a) == account.name_if_signed_in(user, b))
}

// ## What shows the user's own answers

// The stores also agree on the answers that the user told or wrote down, in the family that they're
// in. Anyone else's may still be there in one, and different or missing in the other.
spec fn look_the_same(a: State, b: State, user_id: Str) -> Bool {
  share_the_same(a, b, user_id) and every family_id: Text {
    if a.standing(family_id, user_id).is_in() { access.agree_on_answers(a, b, family_id, user_id) }
  }
}

// So these proofs cover every note but the user's own, even if they've taken its entry over.
pub proof fn notes_may_differ(a: State, b: State, user_id: Str) {
  require share_the_same(a, b, user_id)
  require every key: AnswerKey {
    (a.standing(key.0, key.2).is_entry() and key.3 != user_id)
      or identical(a.answers.row(key), b.answers.row(key))
  }

  claim look_the_same(a, b, user_id)
}

spec fn agree_for(a: State, b: State, viewer: Viewer) -> Bool {
  identical(a.names, b.names)
    and access.agree_on(a, b, viewer.family_id)
    and access.agree_on_answers(a, b, viewer.family_id, viewer.id)
}

proof fn same_answer(a: State, b: State, viewer: Viewer, id: AnswerId) {
  require agree_for(a, b, viewer)

  claim if answers.shown_or_noted(a, viewer, id) returns x
      and answers.shown_or_noted(b, viewer, id) returns y {
    identical(x, y)
  }
}

proof fn same_own_answers(a: State, b: State, viewer: Viewer) {
  require agree_for(a, b, viewer)

  claim if answers.own_answers(a, viewer) returns x and answers.own_answers(b, viewer) returns y {
    identical(x, y)
  }

  claim if answers.count_waiting_for(a, viewer) returns x
      and answers.count_waiting_for(b, viewer) returns y {
    x == y
  }

  access.same_answer_ids(a, b, viewer)
}

proof fn same_prompts(
  a: State,
  b: State,
  viewer: Viewer,
  shared: Circle,
  teller_id: Str,
  teller: Relative,
) {
  require agree_for(a, b, viewer)

  claim if visits.prompts_for(a, viewer, shared, teller_id, teller) returns x
      and visits.prompts_for(b, viewer, shared, teller_id, teller) returns y {
    identical(x, y)
  }

  prove every id: AnswerId {
    if answers.shown_or_noted(a, viewer, id) returns x
        and answers.shown_or_noted(b, viewer, id) returns y {
      identical(x, y)
    }
  } by {
    same_answer(a, b, viewer, id)
  }
}

pub fn own_answers_keeps_secret(a: State, b: State, user: User) -> ProofOnly<Bool> fails nothing {
  proved require look_the_same(a, b, user.id)
  claim result

  from_a = outcome(() => answers.mine(user, a))
  from_b = outcome(() => answers.mine(user, b))
  proof access.same_membership(a, b, user)
  if outcome(() => access.viewer(a, user)) is :replied(viewer) {
    proof same_own_answers(a, b, viewer)
  }

  proof_only(identical(from_a, from_b))
}

pub fn frame_keeps_secret(a: State, b: State, user: User) -> ProofOnly<Bool> fails nothing {
  proved require look_the_same(a, b, user.id)
  claim result

  from_a = outcome(() => family.me(user, a))
  from_b = outcome(() => family.me(user, b))
  proof access.same_membership(a, b, user)
  if outcome(() => access.viewer(a, user)) is :replied(viewer) {
    proof same_own_answers(a, b, viewer)
  }

  proof_only(identical(from_a, from_b))
}

pub fn sheet_keeps_secret(
  a: State,
  b: State,
  user: User,
  now: Now,
  teller_id: Text,
) -> ProofOnly<Bool> fails nothing {
  proved require look_the_same(a, b, user.id)
  claim result

  from_a = outcome(() => visits.sheet(user, now, a, teller_id))
  from_b = outcome(() => visits.sheet(user, now, b, teller_id))
  proof access.same_membership(a, b, user)
  if outcome(() => access.viewer(a, user)) is :replied(viewer) {
    current_id = a.current_id(viewer.family_id, teller_id)
    shared = access.circle(a, viewer)
    proof access.same_circle(a, b, viewer)
    if a.relatives.get(viewer.key(current_id)) is some(teller) {
      proof same_prompts(a, b, viewer, shared, current_id, teller)
    }
  }

  proof_only(identical(from_a, from_b))
}

proof fn same_collected(a: State, b: State, viewer: Viewer) {
  require agree_for(a, b, viewer)

  claim if collected.by(a, viewer) returns x and collected.by(b, viewer) returns y {
    identical(x, y)
  }

  access.same_answer_ids(a, b, viewer)
}

proof fn same_overview(a: State, b: State, viewer: Viewer, now: Moment) {
  require agree_for(a, b, viewer)

  claim if overview.of_family(a, viewer, now) returns x
      and overview.of_family(b, viewer, now) returns y {
    identical(x, y)
  }

  access.same_people(a, b, viewer)
  access.same_circle(a, b, viewer)
  same_collected(a, b, viewer)
}

pub fn overview_keeps_secret(a: State, b: State, user: User, now: Now) -> ProofOnly<Bool>
    fails nothing {
  proved require look_the_same(a, b, user.id)
  claim result

  from_a = outcome(() => overview.today(user, now, a))
  from_b = outcome(() => overview.today(user, now, b))
  proof access.same_membership(a, b, user)
  if outcome(() => access.viewer(a, user)) is :replied(viewer) {
    proof same_overview(a, b, viewer, now)
  }

  proof_only(identical(from_a, from_b))
}

// ## What someone who has left still sees

// The two stores agree on which families the user is in, and on the words of the user's own
// stories, with each one's question and its family's name. All else may differ, including people's
// names and any edit that waits.
spec fn have_the_same_stories(a: State, b: State, user_id: Str) -> Bool {
  (every id: Text {
    a.standing(id, user_id).is_in() == b.standing(id, user_id).is_in()
  }) and every key: AnswerKey { key.2 != user_id or tell_the_same(a, b, key) }
}

spec fn tell_the_same(a: State, b: State, key: AnswerKey) -> Bool {
  (family_id, question_id, _, _) = key
  story = a.stories.row(key) else return b.stories.row(key) is none
  b.stories.row(key)?.words == story.words
    and a.families.row(family_id)?.name == b.families.row(family_id)?.name
    and a.questions.row((family_id, question_id))?.topic
      == b.questions.row((family_id, question_id))?.topic
}

pub fn left_stories_keep_secret(a: State, b: State, user: User) -> ProofOnly<Bool> fails nothing {
  proved require have_the_same_stories(a, b, user.id)
  claim result

  from_a = outcome(() => (left_behind.stories(user, a), left_behind.count(user, a)))
  from_b = outcome(() => (left_behind.stories(user, b), left_behind.count(user, b)))
  proof access.same_left_story_ids(a, b, user)
  proof_only(identical(from_a, from_b))
}
