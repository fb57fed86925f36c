// The card by which a relative takes their entry over.
import calls { Seen }
import sha256
import unicode
import server/auth
import server/backend { Now, ShownOnce, User }
import ./access { Viewer }
import ./account
import ./state { Card, Cards, RelativeKey, State }

const lifetime = 720h  // 30 days

// ## Making and stopping

export mutation make(user: User, now: Now, edit db: State, entry_id: Text) -> ShownOnce {
  viewer = access.viewer(db, user)
  access.check_may_make_card(db, viewer, entry_id)

  // That's 100 random bits, with none of the letters that could be taken for a digit.
  (code, _) = auth.new_token_in_format("", 20, "0123456789abcdefghjkmnpqrstvwxyz")
  db.cards.put(viewer.key(entry_id), Card {
    hash: code.hash,
    maker_id: user.id,
    expires_at: now + lifetime,
  })

  backend.show_once(code)
}

// A card as an organizer sees it after it was made.
pub data Issued { key entry_id: Text, maker: Text, expires_at: Moment }

fn issued_as(db: State, entry_id: Str, card: Card) -> Issued {
  Issued { entry_id, maker: account.name_of(db, card.maker_id), expires_at: card.expires_at }
}

// Returns none unless the entry has a card that still works, and the viewer may know of it.
pub fn issued(db: State, viewer: Viewer, now: Moment, entry_id: Str) -> Issued? {
  card = try access.card(db, viewer, entry_id)
  if now < card.expires_at { issued_as(db, entry_id, card) } else { none }
}

export mutation cancel(user: User, edit db: State, seen: Seen<Issued>) {
  viewer = access.viewer(db, user)
  entry_id = seen.value.entry_id
  seen.check_unchanged(issued_as(db, entry_id, access.card_to_cancel(db, viewer, entry_id)))
  db.cards.remove(viewer.key(entry_id))
}

// For someone who stops being an organizer.
pub fn stop_all(edit cards: Cards, maker: RelativeKey) {
  for key in cards.all_with_key(it => it.maker, maker).keys() { cards.remove(key) }
}

// ## Holding one

// A code is read off paper, so this forgives capitals, gaps, and a letter that's typed for a digit.
fn hash_of(typed: Str) -> [u8; 32] {
  code = unicode.words(typed.lower_ascii().replace("-", " ")).list().join("")
  sha256.sha256(code.replace("o", "0").replace("i", "1").replace("l", "1"))
}

// All that a card tells its holder.
pub data Face { family_name: Text, name: Text }

export query face(_user: User?, now: Now, db: State, code: Text) -> Face by anyone {
  card = access.held_card(db, now, hash_of(code))
  Face { family_name: card.family_name, name: card.entry_name }
}
