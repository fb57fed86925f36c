// These tests break each rule in rules.stet on purpose. The mutations never do, so nothing else
// would notice if a rule were weakened or removed.

// Sam organizes the Lewins. Rosa, Leo and Maya are in the family, and Will is waiting. Maya has
// asked a question, and is visiting Rosa, who witnessed it. Pat organizes the Parks.
fn sample_state() -> State {
  var sample = State {}
  sample.families.insert("lewins", Family { name: "The Lewins" })
  sample.families.insert("parks", Family { name: "The Parks" })
  sample.relatives.insert(("parks", "pat"), Relative { standing: :organizer })
  set_standing(edit sample, "sam", :organizer)
  set_standing(edit sample, "rosa", :member)
  set_standing(edit sample, "maya", :member)
  set_standing(edit sample, "will", :waiting)
  sample.questions.insert(("lewins", "shop"), question_by("maya"))
  for id in ["sam", "maya", "will"] {
    _ = sample.relatives.update(("lewins", id), relative => { relative.is_volunteer = true })
  }

  set_standing(edit sample, "leo", :member)
  set_visit(edit sample, "rosa", "maya")
  home = witness.Home { id: "", place: places.named("Leeds"), moved_in: 1950, moved_out: none }
  life = Life { birth_year: 1950, homes: [home] }
  sample.relatives.put(("lewins", "rosa"), Relative { standing: :member, life })
  sample
}

const rosas_answer: AnswerKey = ("lewins", "shop", "rosa", "maya")

fn set_answer(edit db: State, words: Words, key: AnswerKey = rosas_answer) {
  last_approved = answer_at(db, key)?.last_approved
  put_answer(edit db, Answer { words, last_approved }, key)
}

fn put_answer(edit db: State, answer: Answer, key: AnswerKey = rosas_answer) {
  revision = revision_at(db, key) + 1
  asked_as = answer.asked_as else question_by("maya").topic
  db.answers.put(key, Private(key.2, Answer { ..answer, revision, asked_as }))
}

fn set_visit(edit db: State, teller_id: Str, interviewer_id: Str, day: Str = "") {
  db.visits.put(("lewins", teller_id), Visit { interviewer_id, date: time.Date.parse(day) })
}

fn question_by(author_id: Str, text: QuestionText = "Why did the shop close?") -> Question {
  event = Event { place: places.named("Leeds"), first_year: 1960, last_year: 1962 }
  first = Topic { text: "Why did the shop close?", background: "", event }
  Question { author_id, topic: Topic { ..first, text }, changed_from: first }
}

fn set_standing(edit db: State, id: Str, standing: Standing) {
  relative = db.relatives.get(("lewins", id)) else Relative { standing }
  db.relatives.put(("lewins", id), Relative { ..relative, standing })
}

// Returns whether the rules let `user_id` make this edit to the sample.
fn is_allowed(user_id: Str, role: Int = 0, make_edit: fn(edit State)) -> Bool {
  is_allowed_from(sample_state(), user_id, role, make_edit)
}

// This raises the revision of each standing that changes, so that no other rule's test passes just
// for the lack of that.
fn is_allowed_from(before: State, user_id: Str, role: Int = 0, make_edit: fn(edit State)) -> Bool {
  var after = copy before
  make_edit(edit after)
  for key in before.relatives.all().keys() {
    if after.standing(key.0, key.1) != before.standing(key.0, key.1) {
      _ = after.relatives.update(key, relative => { relative.revision += 1 })
    }
  }

  keeps_the_rules(before, after, user_id, role)
}

fn keeps_the_rules(before: State, after: State, user_id: Str, role: Int = 0) -> Bool {
  var tx = saved_state.fake_tx(user_id, Moment.epoch(), role)
  saved_state.run_rules(before, after, edit tx)
  tx.broken_rule is none
}

test "only staff can set someone else's name" {
  expect is_allowed("sam", db => db.names.put("sam", "Sam"))
  expect not is_allowed("rosa", db => db.names.put("sam", "Sam"))
  expect is_allowed("rosa", Role.staff.rank(), db => db.names.put("sam", "Sam"))
}

test "only an organizer changes a family" {
  renamed = Family { name: "The Levins" }
  expect is_allowed("sam", db => db.families.put("lewins", renamed))
  expect not is_allowed(each("rosa", "will", "pat"), db => db.families.put("lewins", renamed))
  expect not is_allowed("sam", db => db.families.remove("lewins"))
}

test "nobody gets in unless they ask and are let in" {
  expect is_allowed("zed", db => set_standing(edit db, "zed", :waiting))
  expect is_allowed("sam", db => set_standing(edit db, "will", :member))
  expect not is_allowed(each("will", "rosa", "pat"), db => set_standing(edit db, "will", :member))
  expect not is_allowed(each("sam", "zed"), db => set_standing(edit db, "zed", :member))
  expect not is_allowed("rosa", db => set_standing(edit db, "rosa", :organizer))
  expect not is_allowed("rosa", db => set_standing(edit db, "maya", :left))

  var without_leo = sample_state()
  set_standing(edit without_leo, "leo", :left)
  expect not is_allowed_from(without_leo, "sam", db => set_standing(edit db, "leo", :member))

  founder = Relative { standing: :organizer }
  expect not is_allowed("zed", db => db.relatives.insert(("zeds", "zed"), founder))
  expect is_allowed("zed", db => {
    db.families.insert("zeds", Family { name: "The Zeds" })
    db.relatives.insert(("zeds", "zed"), founder)
  })
}

test "a standing can't change without its revision rising, nor a revision fall" {
  for (standing, revision, is_kept) in [
    (Standing.member, 1, true),
    (Standing.member, 0, false),
    (Standing.waiting, -1, false),
  ] {
    var after = sample_state()
    after.relatives.put(("lewins", "will"), Relative { standing, revision, is_volunteer: true })
    expect keeps_the_rules(sample_state(), after, "sam") == is_kept
  }

  expect not is_allowed("will", db => db.relatives.remove(("lewins", "will")))
}

test "a family with anyone in it has an organizer" {
  expect not is_allowed("sam", db => set_standing(edit db, "sam", each(:left, :waiting)))
  expect not is_allowed("sam", db => {
    for id in ["will", "sam"] { set_standing(edit db, id, :left) }
  })

  expect is_allowed("sam", db => {
    set_standing(edit db, "maya", :organizer)
    set_standing(edit db, "sam", :left)
  })
}

test "nobody waits for a family that has no organizer" {
  var with_zed = sample_state()
  with_zed.relatives.put(("parks", "zed"), Relative { standing: :waiting })
  gone = Relative { standing: :left }
  expect not is_allowed_from(with_zed, "pat", db => db.relatives.put(("parks", "pat"), gone))
  expect is_allowed_from(with_zed, "pat", db => {
    for id in ["pat", "zed"] { db.relatives.put(("parks", id), gone) }
  })
}

test "only you can describe your life" {
  described = each(
    Relative { standing: :member, life: Life { birth_year: 1990 } },
    Relative { standing: :member, is_volunteer: true },
    Relative { standing: :member, relation: "The black sheep" },
  )
  expect is_allowed("leo", db => db.relatives.put(("lewins", "leo"), described))
  expect not is_allowed(each("sam", "rosa"), db => db.relatives.put(("lewins", "leo"), described))

  resting = Relative { standing: :member, takes_visits: false, is_rested_by_another: true }
  expect is_allowed("sam", db => db.relatives.put(("lewins", "leo"), resting))
  expect not is_allowed("rosa", db => db.relatives.put(("lewins", "leo"), resting))

  topic = question_by("maya").topic
  expect is_allowed("rosa", db => db.forgotten.put(("lewins", "rosa", "shop"), topic))
  expect not is_allowed("maya", db => db.forgotten.put(("lewins", "rosa", "shop"), topic))
}

test "only you can decline visits in your own name, or undo that" {
  willing = Relative { standing: :member }
  declined = Relative { ..willing, takes_visits: false }
  rested = Relative { ..declined, is_rested_by_another: true }
  expect not is_allowed("sam", db => db.relatives.put(("lewins", "leo"), declined))

  var sample = sample_state()
  sample.relatives.put(("lewins", "leo"), declined)
  for row in [copy willing, copy rested] {
    expect not is_allowed_from(sample, "sam", db => db.relatives.put(("lewins", "leo"), row))
  }

  expect is_allowed_from(sample, "leo", db => db.relatives.put(("lewins", "leo"), willing))
  sample.relatives.put(("lewins", "leo"), rested)
  expect is_allowed_from(sample, "sam", db => db.relatives.put(("lewins", "leo"), willing))
}

test "only its author or an organizer changes a question" {
  expect is_allowed("rosa", db => db.questions.put(("lewins", "new"), question_by("rosa")))
  expect not is_allowed("sam", db => db.questions.put(("lewins", "new"), question_by("rosa")))
  expect not is_allowed("will", db => db.questions.put(("lewins", "new"), question_by("will")))

  shop = ("lewins", "shop")
  reworded = question_by("maya", "When?")
  expect is_allowed(each("maya", "sam"), db => db.questions.put(shop, reworded))
  expect not is_allowed(each("rosa", "pat"), db => db.questions.put(shop, reworded))
  expect not is_allowed("sam", db => db.questions.put(shop, question_by("sam")))
  expect not is_allowed("maya", db => db.questions.remove(shop))
}

test "a volunteer plans their own visit, which only those concerned can change" {
  expect is_allowed("maya", db => set_visit(edit db, "leo", "maya"))
  expect not is_allowed("sam", db => set_visit(edit db, "leo", "maya"))
  expect not is_allowed("rosa", db => set_visit(edit db, "leo", "rosa"))
  expect not is_allowed("will", db => set_visit(edit db, "leo", "will"))
  for teller_id in ["maya", "will", "pat"] {
    expect not is_allowed("maya", db => set_visit(edit db, teller_id, "maya"))
  }

  var resting = sample_state()
  resting.relatives.put(("lewins", "leo"), Relative { standing: :member, takes_visits: false })
  expect not is_allowed_from(resting, "maya", db => set_visit(edit db, "leo", "maya"))

  expect is_allowed("maya", db => set_visit(edit db, "rosa", "maya", "2027-03-14"))
  expect not is_allowed("sam", db => set_visit(edit db, "rosa", "sam"))
  expect is_allowed(each("maya", "rosa", "sam"), db => db.visits.remove(("lewins", "rosa")))
  expect not is_allowed("leo", db => db.visits.remove(("lewins", "rosa")))
}

fn with_answer() -> State {
  var sample = sample_state()
  set_answer(edit sample, "The rent.")
  sample
}

test "only its teller and its interviewer change an answer" {
  expect is_allowed_from(with_answer(), each("rosa", "maya"), db => set_answer(edit db, "A fire."))
  expect not is_allowed_from(with_answer(), "sam", db => set_answer(edit db, "A fire."))
  expect not is_allowed_from(with_answer(), "sam", db => delete_answer(edit db))

  var without_maya = with_answer()
  set_standing(edit without_maya, "maya", :left)
  expect not is_allowed_from(without_maya, "maya", db => set_answer(edit db, "A fire."))
}

test "an answer is only taken from a witness, by whoever is visiting them" {
  expect is_allowed("maya", db => set_answer(edit db, "The rent."))
  expect not is_allowed("rosa", db => set_answer(edit db, "The rent."))
  expect not is_allowed(
    "sam",
    db => set_answer(edit db, "The rent.", ("lewins", "shop", "rosa", "sam")),
  )

  var visiting_leo = sample_state()
  set_visit(edit visiting_leo, "leo", "maya")
  leos_answer = ("lewins", "shop", "leo", "maya")
  expect not is_allowed_from(
    visiting_leo,
    "maya",
    db => set_answer(edit db, "The rent.", leos_answer),
  )
}

fn put_story(edit db: State, words: Words) {
  db.stories.put(rosas_answer, Story { words, approved_at: Moment.epoch() })
}

// Puts these words in the book, and notes that in the answer, if there is one.
fn set_story(edit db: State, words: Words) {
  put_story(edit db, words)
  if answer_at(db, rosas_answer) is some(answer) {
    put_answer(edit db, Answer { ..answer, last_approved: words })
  }
}

fn with_story() -> State {
  var sample = with_answer()
  set_story(edit sample, "The rent.")
  sample
}

test "only the teller approves an answer, as it stood" {
  expect is_allowed_from(with_answer(), "rosa", db => set_story(edit db, "The rent."))
  expect not is_allowed_from(
    with_answer(),
    each("maya", "sam"),
    db => set_story(edit db, "The rent."),
  )
  expect not is_allowed_from(with_answer(), "rosa", db => set_story(edit db, "A fire."))
  expect not is_allowed("rosa", db => set_story(edit db, "The rent."))
  expect not is_allowed_from(with_story(), "sam", db => db.stories.remove(rosas_answer))

  var no_witness = with_answer()
  no_witness.relatives.put(("lewins", "rosa"), Relative { standing: :member })
  expect not is_allowed_from(no_witness, "rosa", db => set_story(edit db, "The rent."))
}

test "words that were once approved only go back in by the teller, and if they still stand" {
  expect is_allowed_from(once_approved(), "rosa", db => put_story(edit db, "The rent."))
  expect not is_allowed_from(once_approved(), "maya", db => put_story(edit db, "The rent."))

  var edited = once_approved()
  set_answer(edit edited, "A fire.")
  expect not is_allowed_from(edited, "rosa", db => put_story(edit db, "The rent."))
}

test "only the teller takes a story out of the book" {
  (remover, with_an_edit) = (each("rosa", "maya"), each(false, true))
  allowed = is_allowed_from(with_story(), remover, db => {
    if with_an_edit { set_answer(edit db, "A fire.") }
    db.stories.remove(rosas_answer)
  })

  expect allowed == (remover == "rosa")
}

// Rosa approved "The rent.", and then took that back.
fn once_approved() -> State {
  var sample = with_story()
  sample.stories.remove(rosas_answer)
  sample
}

fn delete_answer(edit db: State) {
  db.deleted_revisions.put(rosas_answer, revision_at(db, rosas_answer) + 1)
  db.answers.remove(rosas_answer)
  db.stories.remove(rosas_answer)
}

test "an interviewer only deletes an answer that was never approved" {
  expect is_allowed_from(with_answer(), "maya", db => delete_answer(edit db))
  for approved in [with_story(), once_approved()] {
    expect is_allowed_from(approved, "rosa", db => delete_answer(edit db))
    expect not is_allowed_from(approved, "maya", db => delete_answer(edit db))
  }
}

test "an interviewer can't edit an answer whose teller has left" {
  var without_rosa = once_approved()
  expect is_allowed_from(without_rosa, "maya", db => set_answer(edit db, "A fire."))
  set_standing(edit without_rosa, "rosa", each(:left, :waiting))
  expect not is_allowed_from(without_rosa, "maya", db => set_answer(edit db, "A fire."))
}

test "an interviewer can't object for the teller, or clear an objection without an edit" {
  withheld = Answer { words: "A fire.", objection: :kept_private }
  expect is_allowed_from(with_answer(), "rosa", db => put_answer(edit db, withheld))
  expect not is_allowed_from(with_answer(), "maya", db => put_answer(edit db, withheld))
  expect not is_allowed("maya", db => put_answer(edit db, withheld))

  var objected = sample_state()
  put_answer(edit objected, withheld)
  expect is_allowed_from(objected, "maya", db => set_answer(edit db, "A flood."))
  expect not is_allowed_from(objected, "maya", db => set_answer(edit db, "A fire."))
}

test "an answer remembers the words that were last approved" {
  expect not is_allowed_from(with_answer(), "rosa", db => put_story(edit db, "The rent."))

  editor = each("rosa", "maya")
  (forgetful, boastful) =
    (Answer { words: "A fire." }, Answer { words: "A fire.", last_approved: "A fire." })
  expect not is_allowed_from(once_approved(), editor, db => put_answer(edit db, forgetful))
  expect not is_allowed_from(with_answer(), editor, db => put_answer(edit db, boastful))
}

test "an answer remembers the question that it was written down or last approved under" {
  reworded = question_by("maya", "Who robbed the shop?")
  up_to_date = Answer { words: "The rent.", asked_as: reworded.topic }
  expect not is_allowed("maya", db => put_answer(edit db, up_to_date))

  forgetful = Question { ..reworded, changed_from: none }
  expect not is_allowed("maya", db => db.questions.put(("lewins", "shop"), forgetful))

  var changed = with_answer()
  changed.questions.put(("lewins", "shop"), reworded)
  edited = Answer { ..up_to_date, words: "A fire." }
  expect not is_allowed_from(changed, each("rosa", "maya"), db => put_answer(edit db, edited))
  expect not is_allowed_from(changed, "rosa", db => set_story(edit db, "The rent."))
  expect is_allowed_from(changed, "rosa", db => {
    put_answer(edit db, up_to_date)
    set_story(edit db, "The rent.")
  })
}

test "each change to an answer raises its revision" {
  revision = each(0, 1, 2)
  withheld = Private("rosa", Answer {
    words: "The rent.",
    objection: :kept_private,
    revision,
    asked_as: question_by("maya").topic,
  })

  expect is_allowed_from(with_answer(), "rosa", db => db.answers.put(rosas_answer, withheld))
    == (revision == 2)
}

test "deleting an answer doesn't start its revisions again" {
  expect not is_allowed_from(with_answer(), "rosa", db => db.answers.remove(rosas_answer))

  var deleted = with_answer()
  delete_answer(edit deleted)
  expect not is_allowed_from(deleted, "maya", db => db.deleted_revisions.remove(rosas_answer))

  revision = each(1, 2, 3)
  rewritten =
    Private("rosa", Answer { words: "The rent.", revision, asked_as: question_by("maya").topic })
  expect is_allowed_from(deleted, "maya", db => db.answers.put(rosas_answer, rewritten))
    == (revision == 3)
}

test "new words need fresh approval, and only an interviewer's wait beside the book" {
  expect is_allowed_from(with_story(), "maya", db => set_answer(edit db, "A fire."))
  expect not is_allowed_from(with_story(), "rosa", db => set_answer(edit db, "A fire."))
  expect not is_allowed_from(with_story(), each("rosa", "maya"), db => {
    set_answer(edit db, "A fire.")
    set_story(edit db, "A fire.")
  })

  var edited = with_story()
  set_answer(edit edited, "A fire.")
  expect is_allowed_from(edited, "rosa", db => set_answer(edit db, "The rent."))
  expect is_allowed_from(edited, "rosa", db => set_story(edit db, "A fire."))
  expect not is_allowed_from(edited, "maya", db => set_story(edit db, "A fire."))
}

test "a story doesn't outlast its teller's objection or delete" {
  objection = each(Objection.kept_private, :change_requested("Why?"))
  withheld = Answer { words: "The rent.", objection, last_approved: "The rent." }
  expect not is_allowed_from(with_story(), "rosa", db => put_answer(edit db, withheld))
  expect not is_allowed_from(with_story(), each("rosa", "maya"), db => {
    db.deleted_revisions.put(rosas_answer, 3)
    db.answers.remove(rosas_answer)
  })
}

test "a question isn't changed while it has an approved answer" {
  reworded = question_by("maya", "Who robbed the shop?")
  expect is_allowed_from(
    with_answer(),
    "maya",
    db => db.questions.put(("lewins", "shop"), reworded),
  )
  expect not is_allowed_from(
    with_story(),
    "maya",
    db => db.questions.put(("lewins", "shop"), reworded),
  )
}

// Each of these would be the person's own to change, if they were still in the family.
test "only those who are in a family change what's theirs" {
  standing = each(Standing.member, :waiting, :left)
  var sample = with_story()
  for id in ["rosa", "maya"] { set_standing(edit sample, id, standing) }

  topic = question_by("maya").topic
  allowed = [
    is_allowed_from(sample, "maya", db => set_visit(edit db, "rosa", "maya", "2027-03-14")),
    is_allowed_from(sample, "rosa", db => db.visits.remove(("lewins", "rosa"))),
    is_allowed_from(sample, "rosa", db => db.stories.remove(rosas_answer)),
    is_allowed_from(sample, "rosa", db => delete_answer(edit db)),
    is_allowed_from(sample, "rosa", db => db.forgotten.put(("lewins", "rosa", "shop"), topic)),
  ]

  expect allowed == [standing == :member; 5]
  expect not is_allowed("pat", db => db.forgotten.put(("lewins", "pat", "shop"), topic))
}

fn take_out(edit db: State, words: Words = "The rent.", objection: Objection = :kept_private) {
  put_answer(edit db, Answer { words, objection, last_approved: "The rent." })
  db.stories.remove(rosas_answer)
}

test "a teller who has left can take their story out, and do no more" {
  var sample = with_story()
  set_standing(edit sample, "rosa", each(:waiting, :left))
  expect is_allowed_from(sample, "rosa", db => take_out(edit db))
  expect not is_allowed_from(sample, each("maya", "sam", "pat"), db => take_out(edit db))
  expect not is_allowed_from(sample, "rosa", db => take_out(edit db, words: "A fire."))
  expect not is_allowed_from(
    sample,
    "rosa",
    db => take_out(edit db, objection: :change_requested("Why?")),
  )

  sample.stories.remove(rosas_answer)
  expect not is_allowed_from(sample, "rosa", db => take_out(edit db))
  expect not is_allowed_from(sample, "rosa", db => set_story(edit db, "The rent."))
}

// ## Entries

const zofias_key = ("lewins", "zofia")

// Leo has pencilled her in. She lived where Rosa did.
fn zofia() -> Relative {
  life = sample_state().relatives.get(("lewins", "rosa"))?.life
  Relative { standing: :pencilled, life, pencilled_by: "leo" }
}

fn with_entry() -> State {
  var sample = sample_state()
  sample.relatives.insert(zofias_key, zofia())
  sample
}

test "a relative adds an entry in their own name, and not as a volunteer" {
  expect is_allowed("leo", db => db.relatives.insert(zofias_key, zofia()))
  expect not is_allowed("sam", db => db.relatives.insert(zofias_key, zofia()))
  for id in ["will", "pat"] {
    expect not is_allowed(id, db => db.relatives.insert(zofias_key, Relative {
      ..zofia(),
      pencilled_by: id,
    }))
  }

  expect not is_allowed("leo", db => db.relatives.insert(zofias_key, Relative {
    ..zofia(),
    is_volunteer: true,
  }))
}

test "only whoever added an entry, or an organizer, changes it" {
  user_id = each("leo", "sam", "maya", "pat")
  allowed = [
    is_allowed_from(with_entry(), user_id, db => db.names.put("zofia", "Zosia")),
    is_allowed_from(with_entry(), user_id, db => db.relatives.put(zofias_key, Relative {
      ..zofia(),
      relation: "Aunt",
    })),
    is_allowed_from(with_entry(), user_id, db => set_standing(edit db, "zofia", :former_entry)),
  ]

  expect allowed == [user_id is "leo" | "sam"; 3]
}

test "an entry stays an entry, and nobody else becomes one" {
  for row in [
    Relative { ..zofia(), standing: :member },
    Relative { ..zofia(), standing: :waiting },
    Relative { ..zofia(), is_volunteer: true },
    Relative { ..zofia(), pencilled_by: "maya" },
  ] {
    expect not is_allowed_from(with_entry(), "sam", db => db.relatives.put(zofias_key, row))
  }

  expect not is_allowed_from(with_entry(), "sam", db => db.relatives.remove(zofias_key))
  expect not is_allowed(each("sam", "leo"), db => set_standing(edit db, "leo", :pencilled))

  var removed = with_entry()
  set_standing(edit removed, "zofia", :former_entry)
  expect not is_allowed_from(removed, "sam", db => set_standing(edit db, "zofia", :pencilled))
}

const zofias_note: AnswerKey = ("lewins", "shop", "zofia", "maya")

// Maya is visiting Zofia, and has taken a note.
fn with_note() -> State {
  var sample = with_entry()
  set_visit(edit sample, "zofia", "maya")
  set_answer(edit sample, "The rent.", zofias_note)
  sample
}

test "only whoever is visiting an entry changes their note, or what they don't remember" {
  (user_id, topic) = (each("maya", "leo", "sam", "zofia"), question_by("maya").topic)
  allowed = [
    is_allowed_from(with_note(), user_id, db => set_answer(edit db, "A fire.", zofias_note)),
    is_allowed_from(
      with_note(),
      user_id,
      db => db.forgotten.put(("lewins", "zofia", "shop"), topic),
    ),
  ]

  expect allowed == [user_id == "maya"; 2]
}

test "nobody approves a note" {
  expect not is_allowed_from(with_note(), each("maya", "leo", "sam", "zofia"), db => {
    put_answer(edit db, Answer { words: "The rent.", last_approved: "The rent." }, zofias_note)
    db.stories.put(zofias_note, Story { words: "The rent.", approved_at: Moment.epoch() })
  })
}

// ## Cards

fn card_by(maker_id: Str) -> Card {
  Card { hash: [7; 32], maker_id, expires_at: Moment.epoch() + 1h }
}

// Sam has made a card for Zofia, and made Rosa an organizer too.
fn with_card() -> State {
  var sample = with_note()
  sample.cards.insert(zofias_key, card_by("sam"))
  set_standing(edit sample, "rosa", :organizer)
  sample
}

test "only an organizer makes a card, in their own name and for an entry, or cancels one" {
  user_id = each("sam", "leo", "pat")
  allowed = [
    is_allowed_from(with_entry(), user_id, db => db.cards.put(zofias_key, card_by(user_id))),
    is_allowed_from(with_card(), user_id, db => db.cards.remove(zofias_key)),
  ]

  expect allowed == [user_id == "sam"; 2]
  expect not is_allowed_from(with_entry(), "sam", db => db.cards.put(zofias_key, card_by("leo")))
  expect not is_allowed("sam", db => db.cards.put(("lewins", "leo"), card_by("sam")))
}

test "a card goes when its entry does, or its maker stops being an organizer" {
  (id, standing) = each(("zofia", Standing.former_entry), ("sam", :member), ("sam", :left))
  is_stopped = each(false, true)
  allowed = is_allowed_from(with_card(), "rosa", db => {
    set_standing(edit db, id, standing)
    if is_stopped { db.cards.remove(zofias_key) }
  })

  expect allowed == is_stopped
}

const zeds_takeover = Takeover {
  entry_id: "zofia",
  person_id: "zed",
  card_maker_id: "sam",
  used_at: Moment.epoch(),
}

fn take_over(edit db: State) {
  db.relatives.put(("lewins", "zed"), Relative {
    standing: :member,
    life: zofia().life,
    takeover: zeds_takeover,
  })

  db.relatives.put(zofias_key, Relative {
    ..zofia(),
    standing: :former_entry,
    takeover: zeds_takeover,
  })

  db.cards.remove(zofias_key)
  db.visits.remove(zofias_key)
  set_visit(edit db, "zed", "maya")
}

test "an entry is only taken over by its card, and by someone new to the family" {
  expect is_allowed_from(with_card(), "zed", db => take_over(edit db))
  expect not is_allowed_from(with_card(), each("sam", "leo"), db => take_over(edit db))
  expect not is_allowed_from(with_note(), "zed", db => take_over(edit db))

  for (id, standing) in [("zed", Standing.left), ("sam", :member), ("zofia", :former_entry)] {
    var sample = with_card()
    set_standing(edit sample, id, standing)
    expect not is_allowed_from(sample, "zed", db => take_over(edit db))
  }
}

test "taking an entry over uses up its card, and does nothing else" {
  slip = each(0..7)
  expect not is_allowed_from(with_card(), "zed", db => {
    take_over(edit db)
    match slip {
      0 => db.cards.put(zofias_key, card_by("sam"))
      1 => set_standing(edit db, "zofia", :pencilled)
      2 => set_standing(edit db, "zed", :organizer)
      3 => set_visit(edit db, "zed", "sam")
      4 => db.visits.remove(("lewins", "rosa"))
      5 => db.forgotten.put(("lewins", "rosa", "shop"), question_by("maya").topic)
      else => db.relatives.put(("lewins", "leo"), Relative { standing: :member, relation: "Thief" })
    }
  })
}

test "nobody else can say who took an entry over" {
  claimed = Takeover { ..zeds_takeover, person_id: "sam" }
  expect not is_allowed_from(with_card(), "sam", db => {
    _ = db.relatives.update(("lewins", each("zofia", "sam")), row => { row.takeover = claimed })
  })
}

const zeds_answer: AnswerKey = ("lewins", "shop", "zed", "maya")

fn pass_on(
  edit db: State,
  answer: Answer = Answer { words: "The rent." },
  key: AnswerKey = zeds_answer,
) {
  db.deleted_revisions.put(zofias_note, revision_at(db, zofias_note) + 1)
  db.answers.remove(zofias_note)
  put_answer(edit db, answer, key)
}

test "only its interviewer passes a note on, as it stood, to whoever took its entry over" {
  var sample = with_card()
  take_over(edit sample)
  sample.visits.remove(("lewins", "zed"))
  sample.questions.put(("lewins", "shop"), question_by("maya", "Who robbed the shop?"))
  expect is_allowed_from(sample, "maya", db => pass_on(edit db))
  expect not is_allowed_from(sample, each("zed", "sam"), db => pass_on(edit db))
  expect not is_allowed_from(
    sample,
    "maya",
    db => pass_on(edit db, key: ("lewins", "shop", "leo", "maya")),
  )
  expect not is_allowed_from(sample, "maya", db => set_answer(edit db, "The rent.", zeds_answer))

  up_to_date = Answer {
    words: "The rent.",
    asked_as: question_by("maya", "Who robbed the shop?").topic,
  }

  for answer in [Answer { words: "A fire." }, up_to_date] {
    expect not is_allowed_from(sample, "maya", db => pass_on(edit db, answer))
  }

  set_standing(edit sample, "zed", :left)
  expect not is_allowed_from(sample, "maya", db => pass_on(edit db))
}
