// Proofs that what's shown to the whole family doesn't depend on anyone's private answers. Nothing
// calls these. Each makes a reply, replaces or removes any one answer, and makes the reply again.
import server/backend { Now, User }
import server/private_rows { Private }
import ./book
import ./overview
import ./questions
import ./state { Answer, AnswerKey, State }

type Outcome<T, E> = replied(T) | refused(E)

fn outcome<T, E>(query: fn() -> T fails E) -> Outcome<T, E> {
  :replied(query() catch refusal { return :refused(refusal) })
}

pub data Swap { key: AnswerKey, answer: Private<Answer>? }

fn apply(edit db: State, swap: Swap) {
  if swap.answer is some(answer) {
    db.answers.put(swap.key, answer)
  } else {
    db.answers.remove(swap.key)
  }
}

pub fn book_keeps_secret(edit db: State, user: User, swap: Swap) -> ProofOnly<Bool> fails nothing {
  claim result

  before = outcome(() => book.chapters(user, db))
  apply(edit db, swap)
  after = outcome(() => book.chapters(user, db))
  proof_only(identical(before, after))
}

pub fn list_keeps_secret(edit db: State, user: User, swap: Swap) -> ProofOnly<Bool> fails nothing {
  claim result

  before = outcome(() => questions.list(user, db))
  apply(edit db, swap)
  after = outcome(() => questions.list(user, db))
  proof_only(identical(before, after))
}

pub fn question_keeps_secret(
  edit db: State,
  user: User,
  now: Now,
  id: Text,
  swap: Swap,
) -> ProofOnly<Bool> fails nothing {
  claim result

  before = outcome(() => questions.one(user, now, db, id))
  apply(edit db, swap)
  after = outcome(() => questions.one(user, now, db, id))
  proof_only(identical(before, after))
}

pub fn overview_keeps_secret(edit db: State, user: User, now: Now, swap: Swap) -> ProofOnly<Bool>
    fails nothing {
  claim result

  before = outcome(() => overview.today(user, now, db))
  apply(edit db, swap)
  after = outcome(() => overview.today(user, now, db))
  proof_only(identical(before, after))
}
