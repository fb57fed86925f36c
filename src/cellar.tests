// The family that the scenes about one answer share.
import server/scenarios { TestClient }
import ./family { founder, id_of, let_in }
import ./lives { lived, was_born }
import ./visits { plan_visit }
import ./questions { Status, asked }
import ./answers

// Sam is the organizer and Rosa's interviewer, and Ida is another relative.
pub data Cellar { sam: TestClient, rosa: TestClient, ida: TestClient, question_id: Text }

// Sam has written down "In the celar."
pub fn cellar() -> Cellar {
  sam = founder("Sam")
  (rosa, ida) = (let_in(sam, "Rosa"), let_in(sam, "Ida"))
  sam.send(Server.lives.set_volunteering(true))
  was_born(rosa, 1936)
  lived(rosa, "Leeds", 1936)
  plan_visit(sam, rosa)
  question_id = asked(sam, "Where did you hide?", "Leeds", 1945, 1945)
  sam.send(Server.answers.write(id_of(rosa), question_id, "In the celar."))
  Cellar { sam, rosa, ida, question_id }
}

pub fn Cellar.status(self) -> Status { @ida.send(Server.questions.one(@question_id)).status }
