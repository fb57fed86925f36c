// One answer, and who has the last word on it.
import calls { Edit }
import test_tabs { css, wait }
import server/scenarios { TestClient, kill, start }
import ./answers { approve_first, first_answer, reword, seen_answer }
import ./family { founder, id_of, let_in }
import ./lives { lived, was_born }
import ./main { play }
import ./screens { screens_of }
import ./visits { plan_visit }
import ./book { read_book }
import ./questions { Asking, Status, asked, change_question }

// Sam is the organizer and Rosa's interviewer, and Ida is another relative.
pub data Cellar { sam: TestClient, rosa: TestClient, ida: TestClient, question_id: Text }

// Sam has written down "In the celar."
pub fn cellar() -> Cellar {
  sam = founder("Sam")
  (rosa, ida) = (let_in(sam, "Rosa"), let_in(sam, "Ida"))
  sam.send(Server.lives.set_volunteering(true))
  was_born(rosa, 1936)
  lived(rosa, "Leeds", 1936)
  plan_visit(sam, rosa)
  question_id = asked(sam, "Where did you hide?", "Leeds", 1945, 1945)
  sam.send(Server.answers.write(id_of(rosa), question_id, "In the celar."))
  Cellar { sam, rosa, ida, question_id }
}

pub fn Cellar.status(self) -> Status { @ida.send(Server.questions.one(@question_id)).status }

fn waiting_for(person: TestClient) -> Int { person.send(Server.family.me()).waiting_answers }

test "a late decision is refused if the answer was deleted and written again" with scenarios {
  play(() => {
    family = cellar()
    Cellar { sam, rosa, question_id, .. } = family
    first_screen = seen_answer(rosa)
    rosa.send(Server.answers.discard(seen_answer(rosa)))
    sam.send(Server.answers.write(id_of(rosa), question_id, "In the celar."))

    expect rosa.send(Server.answers.approve(first_screen)) fails e and e.kind is :invalid
    expect rosa.send(Server.answers.discard(first_screen)) fails e and e.kind is :invalid
    expect rosa.send(Server.answers.request_change(first_screen, "Which?")) fails e
      and e.kind is :invalid
    expect read_book(family.sam).is_empty()

    approve_first(rosa)
    expect read_book(family.sam) == ["Where did you hide? Rosa to Sam: In the celar."]
  })
}

// ## An interviewer's edit

test "the book keeps the approved words until the new ones are approved" with scenarios, test_tabs {
  play(() => {
    family = cellar()
    approve_first(family.rosa)
    before_the_edit = screens_of(family.ida, id_of(family.rosa), family.question_id)
    reword(family.sam, "In the cellar.")
    expect read_book(family.sam) == ["Where did you hide? Rosa to Sam: In the celar."]
      and family.status() == :answered
    expect screens_of(family.ida, id_of(family.rosa), family.question_id) == before_the_edit
    expect waiting_for(family.rosa) == 1 and waiting_for(family.sam) == 0

    kill()
    start([])
    tab = family.rosa.open_tab("/answers")
    tab.click("Approve the new words")
    expect tab.is_visible("Approved, and in the family book.")
    expect read_book(family.sam) == ["Where did you hide? Rosa to Sam: In the cellar."]
      and waiting_for(family.rosa) == 0
  })
}

test "each of them is told which words the family sees" with scenarios, test_tabs {
  play(() => {
    family = cellar()
    approve_first(family.rosa)
    reword(family.sam, "In the attic.")
    (rosa, sam) =
      (family.rosa.open_tab("/answers"), family.sam.open_tab("/visits/{id_of(family.rosa)}"))
    for tab in [copy rosa, copy sam] {
      expect tab.texts(css(".prompt h3")) == ["The new words", "What the family sees"]
      expect tab.texts(css(".words, .in-book")) == ["In the attic.", "In the celar."]
    }

    expect rosa.has_text(css(".privacy"), "Sam has made a change, which is waiting for you.")
    expect sam.has_text(css(".privacy"), "Your change is waiting for Rosa.")
    expect sam.texts(css(".answer-buttons button")) == ["Edit"]
    expect rosa.is_visible("Take it out of the book")

    rosa.click("Ask for a change")
    rosa.click("Edit")
    expect rosa.texts(css(".alert")) == [
      "Saving a change takes this out of the family book until you approve it again.",
      "Asking takes this out of the family book until you approve it again.",
    ]
  })
}

test "nothing waits once the old words are kept, or the edit is undone" with scenarios, test_tabs {
  play(() => {
    family = cellar()
    Cellar { sam, rosa, ida, .. } = family
    approve_first(rosa)
    first_edition = ida.send(Server.book.chapters())
    reword(sam, "In the attic.")
    rosa.open_tab("/answers").click("Keep the old words")
    expect_old_words_stand(family)

    reword(sam, "In the shed.")
    expect ida.send(Server.book.chapters()) == first_edition
    reword(sam, "In the celar.")
    expect_old_words_stand(family)
    expect ida.send(Server.book.chapters()) == first_edition
  })
}

fn expect_old_words_stand(family: Cellar) {
  for party in [copy family.rosa, copy family.sam] {
    tab = party.open_tab("/answers")
    expect tab.texts(css(".words, .in-book")) == ["In the celar."]
    expect tab.is_visible("Approved, and in the family book.") and waiting_for(party) == 0
  }
}

test "neither choice counts if the edit has changed since it was shown" with scenarios, test_tabs {
  choice = each("Approve the new words", "Keep the old words")
  play(() => {
    family = cellar()
    approve_first(family.rosa)
    reword(family.sam, "In the attic.")
    tab = family.rosa.open_tab("/answers")
    tab.set_network(:late_request(10s))
    tab.click(choice)
    reword(family.sam, "In the shed.")
    reword(family.sam, "In the attic.")
    wait(20s)
    expect first_answer(family.rosa).stage == :edit_waiting
      and read_book(family.sam) == ["Where did you hide? Rosa to Sam: In the celar."]
  })
}

test "after the teller's own edit, only her approval puts the story back" with scenarios {
  play(() => {
    family = cellar()
    approve_first(family.rosa)
    reword(family.rosa, "Upstairs.")
    expect read_book(family.sam).is_empty() and family.status() == :open

    reword(family.sam, "In the celar.")
    expect read_book(family.sam).is_empty() and waiting_for(family.rosa) == 1
  })
}

// ## A question that changes

const where_to_hide = Asking {
  text: "Where did you hide?",
  place: "Leeds",
  first_year: 1945,
  last_year: none,
}

const the_money = Asking { ..where_to_hide, text: "Where did he hide the money?" }

fn Cellar.ask_instead(self, asking: Asking) { _ = change_question(@sam, @question_id, _ => asking) }

fn Cellar.notice(self) -> Asking? {
  expect first_answer(@sam).earlier_asking == first_answer(@rosa).earlier_asking
  copy first_answer(@rosa).earlier_asking
}

test "both are told that the question has changed, until she approves" with scenarios, test_tabs {
  play(() => {
    family = cellar()
    family.ask_instead(the_money)
    reword(family.sam, "In the cellar.")
    (rosa, sam) =
      (family.rosa.open_tab("/answers"), family.sam.open_tab("/visits/{id_of(family.rosa)}"))
    for tab in [copy rosa, copy sam] {
      expect tab.texts(css(".question-changed > *")) == [
        "The question has changed since this was written down. It was:",
        "Leeds, 1945",
        "Where did you hide?",
      ]
    }

    for screen in screens_of(family.ida, id_of(family.rosa), family.question_id) {
      expect not screen.contains("Where did you hide?") and not screen.contains("In the cel")
    }

    rosa.click("Approve and share")
    expect family.ida.open_tab("/book").texts(css("h2, .words"))
      == ["Where did he hide the money?", "In the cellar."]
    expect family.notice() is none
    rosa.click("Take it out of the book")
    expect family.notice() is none and rosa.count(css(".question-changed")) == 0

    family.ask_instead(where_to_hide)
    wait(5s)
    expect rosa.has_text(css(".question-changed"), "since this was last approved")
    expect family.notice() == the_money
  })
}

test "any part of the question counts, for just as long as it differs" with scenarios {
  changed = each(
    the_money,
    Asking { ..where_to_hide, background: "The police had come." },
    Asking { ..where_to_hide, place: "Hull" },
    Asking { ..where_to_hide, first_year: 1944, last_year: 1945 },
    Asking { ..where_to_hide, last_year: 1946 },
  )
  play(() => {
    family = cellar()
    family.sam.send(Server.questions.set_aside(family.question_id, true))
    expect family.notice() is none

    for asking in [Asking { ..where_to_hide, text: "Where?" }, copy changed] {
      family.ask_instead(asking)
      reword(family.rosa, "Not {asking.text}")
      family.rosa.send(Server.answers.request_change(seen_answer(family.rosa), "Which?"))
      expect family.notice() == where_to_hide
    }

    family.ask_instead(where_to_hide)
    expect family.notice() is none
  })
}

test "an answer that's written after a change has no notice" with scenarios {
  play(() => {
    family = cellar()
    family.ask_instead(the_money)
    family.rosa.send(Server.answers.discard(seen_answer(family.rosa)))
    family.sam.send(Server.answers.write(id_of(family.rosa), family.question_id, "In the celar."))
    expect family.notice() is none
  })
}
