// The card by which a relative takes their entry over.
import calls { CallError, Seen }
import error
import sha256
import unicode
import server/auth
import server/backend { Now, Password, Session, ShownOnce, User }
import ./access { Viewer }
import ./account { UserName }
import ./entries
import ./state {
  Card, Cards, Forgotten, ForgottenKey, Relative, RelativeKey, State, Takeover, database,
}

const lifetime = 720h  // 30 days

// ## Making and stopping

export mutation make(user: User, now: Now, edit db: State, entry_id: Text) -> ShownOnce {
  claim if succeeds {
    db.cards.row(access.viewer(old db, user).key(entry_id))?.expires_at == now + 30 * 24h
  }

  viewer = access.viewer(db, user)
  access.check_may_make_card(db, viewer, entry_id)

  // That's 100 random bits, with none of the letters that could be taken for a digit.
  (code, _) = auth.new_token_in_format("", 20, "0123456789abcdefghjkmnpqrstvwxyz")
  db.cards.put(viewer.key(entry_id), Card {
    hash: code.hash,
    maker_id: user.id,
    expires_at: now + lifetime,
  })

  backend.show_once(code)
}

// A card as an organizer sees it after it was made.
pub data Issued { key entry_id: Text, maker: Text, expires_at: Moment }

fn issued_as(db: State, entry_id: Str, card: Card) -> Issued {
  Issued { entry_id, maker: account.name_of(db, card.maker_id), expires_at: card.expires_at }
}

// Returns none unless the entry has a card that still works, and the viewer may know of it.
pub fn issued(db: State, viewer: Viewer, now: Moment, entry_id: Str) -> Issued? {
  card = try access.card(db, viewer, entry_id)
  if now < card.expires_at { issued_as(db, entry_id, card) } else { none }
}

export mutation cancel(user: User, edit db: State, seen: Seen<Issued>) {
  claim if succeeds {
    db.cards.row(access.viewer(old db, user).key(seen.value.entry_id)) is none
  }

  viewer = access.viewer(db, user)
  entry_id = seen.value.entry_id
  seen.check_unchanged(issued_as(db, entry_id, access.card_to_cancel(db, viewer, entry_id)))
  db.cards.remove(viewer.key(entry_id))
}

// For someone who stops being an organizer.
pub fn stop_all(edit cards: Cards, maker: RelativeKey) {
  claim only_stops(old cards, cards, maker)
  claim cards.rows_with(it => it.maker, maker).size() == 0

  keys = cards.all_with_key(it => it.maker, maker).keys()
  for done, key in keys {
    invariant only_stops(old cards, cards, maker)
    invariant cards.rows_with(it => it.maker, maker).size() == keys.size - done
    invariant every i in done..keys.size { cards.row(keys[i]) == (old cards).row(keys[i]) }

    cards.remove(key)
  }
}

spec fn only_stops(before: Cards, after: Cards, maker: RelativeKey) -> Bool {
  every key: RelativeKey {
    identical(after.row(key), before.row(key))
      or (key.0 == maker.0 and before.row(key)?.maker_id == maker.1 and after.row(key) is none)
  }
}

// ## Holding one

// A code is read off paper, so this forgives capitals, gaps, and a letter that's typed for a digit.
pub fn hash_of(typed: Str) -> [u8; 32] {
  code = unicode.words(typed.lower_ascii().replace("-", " ")).list().join("")
  sha256.sha256(code.replace("o", "0").replace("i", "1").replace("l", "1"))
}

// Whether this is the code of that entry's card, which hasn't expired.
pub spec fn opens(db: State, now: Moment, code: Str, key: RelativeKey) -> Bool {
  db.cards.row(key) is some(card) and card.hash == hash_of(code) and now < card.expires_at
}

// All that a card tells its holder.
pub data Face { family_name: Text, name: Text }

export query face(_user: User?, now: Now, db: State, code: Text) -> Face by anyone {
  card = access.held_card(db, now, hash_of(code))
  Face { family_name: card.family_name, name: card.entry_name }
}

// For a visitor, who gets an account that has no email. This works even if nobody may join by
// themselves.
export mutation join(
  edit session: Session,
  code: Text,
  name: UserName,
  sign_in_name: Text,
  password: Password,
) by anyone {
  safe to repeat

  // Checking first keeps anyone who has no card from learning which names are taken.
  hash = hash_of(code)
  _ = access.held_card(database.state(), Clock.now(), hash)
  login = account.checked_sign_in_name(sign_in_name)
  backend.sign_up(edit session, login, password, database, (draft, member) => {
    draft.state.names.insert(member.id, name)
    take_over(edit draft.state, draft.tx.now, draft.tx.user_id, code) catch _ {
      fail error.not_found()
    }
  }) catch failure {
    // If it was used or stopped meanwhile, they get the usual refusal.
    _ = access.held_card(database.state(), Clock.now(), hash)
    if failure is CallError(refusal) { fail account.reworded(refusal) }
    fail failure
  }
}

// For someone who is signed in, and keeps their own name.
export mutation use(user: User, now: Now, edit db: State, code: Text) {
  take_over(edit db, now, user.id, code)
}

// The entry's notes stay where they are, since whoever holds its card could be anyone.
pub fn take_over(edit db: State, now: Moment, person_id: Str, code: Str) {
  // The rules can't see the code or the time. They say the rest of what's inherited.
  claim if succeeds {
    any key: RelativeKey {
      opens(old db, now, code, key)
        and db.cards.row(key) is none
        and db.relatives.row((key.0, person_id))?.takeover?.entry_id == key.1
    }
  }

  claim if fails { identical(db.cards, (old db).cards) }
  claim identical(db.answers, (old db).answers)

  card = access.held_card(db, now, hash_of(code))
  entry = access.entry_to_take_over(db, card, person_id)
  (family_id, entry_id) = (card.family_id, card.entry_id)
  takeover = Takeover(entry_id, person_id, card.maker_id, now)
  db.relatives.insert((family_id, person_id), Relative {
    standing: :member,
    relation: entry.relation,
    life: entry.life,
    takes_visits: entry.takes_visits,
    is_rested_by_another: not entry.takes_visits,
    pencilled_by: none,
    takeover,
    revision: 0,
  })

  if db.visits.get((family_id, entry_id)) is some(visit) {
    db.visits.insert((family_id, person_id), visit)
  }

  move_forgotten(edit db.forgotten, family_id, entry_id, person_id)
  entries.rub_out(edit db, (family_id, entry_id), Relative { ..entry, takeover })
}

fn move_forgotten(edit forgotten: Forgotten, family_id: Str, from_id: Str, to_id: Str) {
  claim only_differs_for(old forgotten, forgotten, family_id, from_id, to_id)

  for key in forgotten.keys_in(:under((family_id, from_id))) {
    invariant only_differs_for(old forgotten, forgotten, family_id, from_id, to_id)

    topic = forgotten.get(key) else continue
    forgotten.remove(key)
    forgotten.put((family_id, to_id, key.2), topic)
  }
}

spec fn only_differs_for(
  before: Forgotten,
  after: Forgotten,
  family_id: Str,
  id: Str,
  other_id: Str,
) -> Bool {
  every key: ForgottenKey {
    (key.0 == family_id and (key.1 == id or key.1 == other_id))
      or identical(after.row(key), before.row(key))
  }
}
