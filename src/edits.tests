// Editing an answer that has been approved.
import test_tabs { css }
import server/scenarios { TestClient, kill, start }
import ./answers { approve_first, reword }
import ./book { read_book }
import ./cellar { Cellar, cellar }
import ./family { id_of }
import ./main { play }
import ./screens { screens_of }

fn waiting_for(person: TestClient) -> Int { person.send(Server.family.me()).waiting_answers }

test "the book keeps the approved words until the new ones are approved" with scenarios, test_tabs {
  set_time_limit(2m)
  play(() => {
    family = cellar()
    approve_first(family.rosa)
    before_the_edit = screens_of(family.ida, id_of(family.rosa), family.question_id)
    reword(family.sam, "In the cellar.")
    expect read_book(family.sam) == ["Where did you hide? Rosa to Sam: In the celar."]
      and family.status() == :answered
    expect screens_of(family.ida, id_of(family.rosa), family.question_id) == before_the_edit
    expect waiting_for(family.rosa) == 1 and waiting_for(family.sam) == 0

    kill()
    start([])
    tab = family.rosa.open_tab("/answers")
    tab.click("Approve the new words")
    expect tab.is_visible("Approved, and in the family book.")
    expect read_book(family.sam) == ["Where did you hide? Rosa to Sam: In the cellar."]
      and waiting_for(family.rosa) == 0
  })
}

test "each of them is told which words the family sees" with scenarios, test_tabs {
  play(() => {
    family = cellar()
    approve_first(family.rosa)
    reword(family.sam, "In the attic.")
    (rosa, sam) =
      (family.rosa.open_tab("/answers"), family.sam.open_tab("/visits/{id_of(family.rosa)}"))
    for tab in [copy rosa, copy sam] {
      expect tab.texts(css(".prompt h3")) == ["The new words", "What the family sees"]
      expect tab.texts(css(".words, .in-book")) == ["In the attic.", "In the celar."]
    }

    expect rosa.has_text(css(".privacy"), "Sam has made a change, which is waiting for you.")
    expect sam.has_text(css(".privacy"), "Your change is waiting for Rosa.")
    expect sam.texts(css(".answer-buttons button")) == ["Edit"]
    expect rosa.is_visible("Take it out of the book")

    rosa.click("Ask for a change")
    rosa.click("Edit")
    expect rosa.texts(css(".alert")) == [
      "Saving a change takes this out of the family book until you approve it again.",
      "Asking takes this out of the family book until you approve it again.",
    ]
  })
}

test "nothing waits once the old words are kept, or the edit is undone" with scenarios, test_tabs {
  play(() => {
    family = cellar()
    Cellar { sam, rosa, ida, .. } = family
    approve_first(rosa)
    first_edition = ida.send(Server.book.chapters())
    reword(sam, "In the attic.")
    rosa.open_tab("/answers").click("Keep the old words")
    expect_old_words_stand(family)

    reword(sam, "In the shed.")
    expect ida.send(Server.book.chapters()) == first_edition
    reword(sam, "In the celar.")
    expect_old_words_stand(family)
    expect ida.send(Server.book.chapters()) == first_edition
  })
}

fn expect_old_words_stand(family: Cellar) {
  for party in [copy family.rosa, copy family.sam] {
    tab = party.open_tab("/answers")
    expect tab.texts(css(".words, .in-book")) == ["In the celar."]
    expect tab.is_visible("Approved, and in the family book.") and waiting_for(party) == 0
  }
}

test "after the teller's own edit, only her approval puts the story back" with scenarios {
  play(() => {
    family = cellar()
    approve_first(family.rosa)
    reword(family.rosa, "Upstairs.")
    expect read_book(family.sam).is_empty() and family.status() == :open

    reword(family.sam, "In the celar.")
    expect read_book(family.sam).is_empty() and waiting_for(family.rosa) == 1
  })
}
