// The card by which a relative takes their entry over.
import calls { CallError, Seen }
import error
import sha256
import unicode
import server/auth
import server/backend { Now, Password, Session, ShownOnce, User }
import ./access { Viewer }
import ./account { UserName }
import ./entries
import ./state { Card, Cards, Relative, RelativeKey, State, Takeover, database }

const lifetime = 720h  // 30 days

// ## Making and stopping

export mutation make(user: User, now: Now, edit db: State, entry_id: Text) -> ShownOnce {
  viewer = access.viewer(db, user)
  access.check_may_make_card(db, viewer, entry_id)

  // That's 100 random bits, with none of the letters that could be taken for a digit.
  (code, _) = auth.new_token_in_format("", 20, "0123456789abcdefghjkmnpqrstvwxyz")
  db.cards.put(viewer.key(entry_id), Card {
    hash: code.hash,
    maker_id: user.id,
    expires_at: now + lifetime,
  })

  backend.show_once(code)
}

// A card as an organizer sees it after it was made.
pub data Issued { key entry_id: Text, maker: Text, expires_at: Moment }

fn issued_as(db: State, entry_id: Str, card: Card) -> Issued {
  Issued { entry_id, maker: account.name_of(db, card.maker_id), expires_at: card.expires_at }
}

// Returns none unless the entry has a card that still works, and the viewer may know of it.
pub fn issued(db: State, viewer: Viewer, now: Moment, entry_id: Str) -> Issued? {
  card = try access.card(db, viewer, entry_id)
  if now < card.expires_at { issued_as(db, entry_id, card) } else { none }
}

export mutation cancel(user: User, edit db: State, seen: Seen<Issued>) {
  viewer = access.viewer(db, user)
  entry_id = seen.value.entry_id
  seen.check_unchanged(issued_as(db, entry_id, access.card_to_cancel(db, viewer, entry_id)))
  db.cards.remove(viewer.key(entry_id))
}

// For someone who stops being an organizer.
pub fn stop_all(edit cards: Cards, maker: RelativeKey) {
  for key in cards.all_with_key(it => it.maker, maker).keys() { cards.remove(key) }
}

// ## Holding one

// A code is read off paper, so this forgives capitals, gaps, and a letter that's typed for a digit.
fn hash_of(typed: Str) -> [u8; 32] {
  code = unicode.words(typed.lower_ascii().replace("-", " ")).list().join("")
  sha256.sha256(code.replace("o", "0").replace("i", "1").replace("l", "1"))
}

// All that a card tells its holder.
pub data Face { family_name: Text, name: Text }

export query face(_user: User?, now: Now, db: State, code: Text) -> Face by anyone {
  card = access.held_card(db, now, hash_of(code))
  Face { family_name: card.family_name, name: card.entry_name }
}

// For a visitor, who gets an account that has no email. This works even if nobody may join by
// themselves.
export mutation join(
  edit session: Session,
  code: Text,
  name: UserName,
  sign_in_name: Text,
  password: Password,
) by anyone {
  safe to repeat

  // Checking first keeps anyone who has no card from learning which names are taken.
  hash = hash_of(code)
  _ = access.held_card(database.state(), Clock.now(), hash)
  login = account.checked_sign_in_name(sign_in_name)
  backend.sign_up(edit session, login, password, database, (draft, member) => {
    draft.state.names.insert(member.id, name)
    take_over(edit draft.state, draft.tx.now, draft.tx.user_id, hash) catch _ {
      fail error.not_found()
    }
  }) catch failure {
    // If it was used or stopped meanwhile, they get the usual refusal.
    _ = access.held_card(database.state(), Clock.now(), hash)
    if failure is CallError(refusal) { fail account.reworded(refusal) }
    fail failure
  }
}

// For someone who is signed in, and keeps their own name.
export mutation use(user: User, now: Now, edit db: State, code: Text) {
  take_over(edit db, now, user.id, hash_of(code))
}

// The entry's notes stay where they are, since whoever holds its card could be anyone.
fn take_over(edit db: State, now: Moment, person_id: Str, hash: [u8; 32]) {
  card = access.held_card(db, now, hash)
  entry = access.entry_to_take_over(db, card, person_id)
  (family_id, entry_id) = (card.family_id, card.entry_id)
  takeover = Takeover { entry_id, person_id, card_maker_id: card.maker_id, used_at: now }
  db.relatives.insert((family_id, person_id), Relative {
    standing: :member,
    relation: entry.relation,
    life: entry.life,
    takes_visits: entry.takes_visits,
    is_rested_by_organizer: not entry.takes_visits,
    pencilled_by: none,
    takeover,
  })

  if db.visits.get((family_id, entry_id)) is some(visit) {
    db.visits.insert((family_id, person_id), visit)
  }

  for key in db.forgotten.keys_in(:under((family_id, entry_id))) {
    topic = db.forgotten.get(key) else continue
    db.forgotten.put((family_id, person_id, key.2), topic)
    db.forgotten.remove(key)
  }

  entries.rub_out(edit db, (family_id, entry_id), Relative { ..entry, takeover })
}
