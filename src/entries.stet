// Pencilling in a relative who has no account. lives.stet has the calls about their homes.
import calls { Edit, Seen }
import server/backend { Now, Tx, User }
import ./access
import ./account { UserName }
import ./cards { Issued }
import ./lives { OwnHome }
import ./state { Relation, Relative, State }
import ./witness { Life, Year }

const max_entries = 200

pub data Particulars { name: UserName, birth_year: Year, relation: Relation = "" }

// What its keepers see of an entry.
pub data Kept {
  key id: Text,
  particulars: Particulars,
  pencilled_by: Text,
  homes: List<OwnHome>,
  takes_visits: Bool,
  may_make_card: Bool,
  card: Issued?,
}

fn life_of(entry: Relative) -> Life { entry.life else panic("an entry has a year of birth") }

fn particulars_of(db: State, id: Str, entry: Relative) -> Particulars {
  Particulars {
    name: db.names.get(id) else panic("an entry has a name"),
    birth_year: life_of(entry).birth_year,
    relation: entry.relation,
  }
}

export query one(user: User, now: Now, db: State, id: Text) -> Kept {
  viewer = access.viewer(db, user)
  entry = access.entry_to_change(db, viewer, id)
  Kept {
    id,
    particulars: particulars_of(db, id, entry),
    pencilled_by: account.pencilled_by(db, entry) else panic("somebody added it"),
    homes: lives.listed(life_of(entry).homes),
    takes_visits: entry.takes_visits,
    may_make_card: viewer.may_organize(),
    card: cards.issued(db, viewer, now, id),
  }
}

export mutation add(
  user: User,
  now: Now,
  edit db: State,
  edit tx: Tx,
  particulars: Particulars,
) -> Text {
  viewer = access.viewer(db, user)
  if db.relatives.count_by(it => it.pencilled, viewer.family_id) >= max_entries {
    fail calls.invalid("A family can have up to {max_entries} people pencilled in at a time.")
  }

  Particulars { name, birth_year, relation } = particulars
  lives.check_birth_year(now, :entry, birth_year, [])
  id = tx.new_id()
  db.names.insert(id, name)
  db.relatives.insert(viewer.key(id), Relative {
    standing: :pencilled,
    relation,
    life: Life { birth_year },
    pencilled_by: user.id,
  })

  id
}

export mutation correct(
  user: User,
  now: Now,
  edit db: State,
  id: Text,
  change: Edit<Particulars>,
) -> Particulars {
  viewer = access.viewer(db, user)
  entry = access.entry_to_change(db, viewer, id)
  Particulars { name, birth_year, relation } = change.over(particulars_of(db, id, entry))
  homes = life_of(entry).homes
  lives.check_birth_year(now, :entry, birth_year, homes)
  db.names.put(id, name)
  db.relatives.put(viewer.key(id), Relative { ..entry, relation, life: Life { birth_year, homes } })
  Particulars { name, birth_year, relation }
}

// An entry as someone saw it when they chose to remove it.
pub data Named { key id: Text, name: Text }

export mutation remove(user: User, edit db: State, seen: Seen<Named>) {
  claim identical(db.answers, (old db).answers)

  viewer = access.viewer(db, user)
  id = seen.value.id
  entry = access.entry_to_change(db, viewer, id)
  seen.check_unchanged(Named { id, name: account.name_of(db, id) })
  rub_out(edit db, viewer.key(id), entry)
}

// Its name stays, for any notes.
pub fn rub_out(edit db: State, key: (Text, Text), entry: Relative) {
  db.relatives.put(key, Relative { ..entry.with_standing(:former_entry), relation: "", life: none })
  db.visits.remove(key)
  db.cards.remove(key)
}
