// One answer, and who has the last word on it.
import calls { Seen }
import server/scenarios { TestClient }
import ./answers { approve_first, seen_answer }
import ./family { founder, id_of, let_in }
import ./lewins { asked }
import ./lives { lived, was_born }
import ./main { play }
import ./visits { plan_visit }
import ./book

// Sam is the organizer and Rosa's interviewer, and Ida is another relative.
pub data Cellar { sam: TestClient, rosa: TestClient, ida: TestClient, question_id: Text }

// Sam has written down "In the celar."
pub fn cellar() -> Cellar {
  sam = founder("Sam")
  (rosa, ida) = (let_in(sam, "Rosa"), let_in(sam, "Ida"))
  sam.send(Server.lives.set_volunteering(true))
  was_born(rosa, 1936)
  lived(rosa, "Leeds", 1936)
  plan_visit(sam, rosa)
  question_id = asked(sam, "Where did you hide?", "Leeds", 1945, 1945)
  sam.send(Server.answers.write(id_of(rosa), question_id, "In the celar."))
  Cellar { sam, rosa, ida, question_id }
}

// The words that the family sees.
pub fn Cellar.book(self) -> List<Text> {
  @sam.send(Server.book.chapters()).flat_map(chapter => chapter.entries.map(it => copy it.words))
}

test "a late decision is refused if the answer was deleted and written again" with scenarios {
  play(() => {
    family = cellar()
    Cellar { sam, rosa, question_id, .. } = family
    first_screen = seen_answer(rosa)
    rosa.send(Server.answers.discard(seen_answer(rosa)))
    sam.send(Server.answers.write(id_of(rosa), question_id, "In the celar."))

    expect rosa.send(Server.answers.approve(first_screen)) fails e and e.kind is :invalid
    expect rosa.send(Server.answers.discard(first_screen)) fails e and e.kind is :invalid
    expect rosa.send(Server.answers.request_change(first_screen, "Which?")) fails e
      and e.kind is :invalid
    expect family.book().is_empty()

    approve_first(rosa)
    expect family.book() == ["In the celar."]
  })
}
