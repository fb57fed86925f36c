// The notice that an answer's question has changed.
import test_tabs { css, wait }
import server/scenarios
import ./answers { first_answer, reword, seen_answer }
import ./cellar { Cellar, cellar, where_to_hide }
import ./family { id_of }
import ./main { play }
import ./questions { Asking, change_question }
import ./screens { screens_of }

const the_money = Asking { ..where_to_hide, text: "Where did he hide the money?" }

fn Cellar.ask_instead(self, asking: Asking) { _ = change_question(@sam, @question_id, _ => asking) }

fn Cellar.notice(self) -> Asking? {
  expect first_answer(@sam).earlier_asking == first_answer(@rosa).earlier_asking
  copy first_answer(@rosa).earlier_asking
}

test "both are told that the question has changed, until she approves" with scenarios, test_tabs {
  set_time_limit(2m)
  play(() => {
    family = cellar()
    family.ask_instead(the_money)
    reword(family.sam, "In the cellar.")
    (rosa, sam) =
      (family.rosa.open_tab("/answers"), family.sam.open_tab("/visits/{id_of(family.rosa)}"))
    for tab in [copy rosa, copy sam] {
      expect tab.texts(css(".question-changed > *")) == [
        "The question has changed since this was written down. It was:",
        "Leeds, 1945",
        "Where did you hide?",
      ]
    }

    for screen in screens_of(family.ida, id_of(family.rosa), family.question_id) {
      expect not screen.contains("Where did you hide?") and not screen.contains("In the cel")
    }

    rosa.click("Approve and share")
    expect family.ida.open_tab("/book").texts(css("h2, .words"))
      == ["Where did he hide the money?", "In the cellar."]
    expect family.notice() is none
    rosa.click("Take it out of the book")
    expect family.notice() is none and rosa.count(css(".question-changed")) == 0

    family.ask_instead(where_to_hide)
    wait(5s)
    expect rosa.has_text(css(".question-changed"), "since this was last approved")
    expect family.notice() == the_money
  })
}

test "any part of the question counts, for just as long as it differs" with scenarios {
  changed = each(
    the_money,
    Asking { ..where_to_hide, background: "The police had come." },
    Asking { ..where_to_hide, place: "Hull" },
    Asking { ..where_to_hide, first_year: 1944, last_year: 1945 },
    Asking { ..where_to_hide, last_year: 1946 },
  )
  play(() => {
    family = cellar()
    family.sam.send(Server.questions.set_aside(family.question_id, true))
    expect family.notice() is none

    for asking in [Asking { ..where_to_hide, text: "Where?" }, copy changed] {
      family.ask_instead(asking)
      reword(family.rosa, "Not {asking.text}")
      family.rosa.send(Server.answers.request_change(seen_answer(family.rosa), "Which?"))
      expect family.notice() == where_to_hide
    }

    family.ask_instead(where_to_hide)
    expect family.notice() is none
  })
}

test "an answer that's written after a change has no notice" with scenarios {
  play(() => {
    family = cellar()
    family.ask_instead(the_money)
    family.rosa.send(Server.answers.discard(seen_answer(family.rosa)))
    family.write("In the celar.")
    expect family.notice() is none
  })
}
