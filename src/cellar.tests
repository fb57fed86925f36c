// The family that the scenes about one answer share.
import server/scenarios { TestClient }
import ./access { AnswerId }
import ./answers
import ./family { founder, id_of, let_in }
import ./lives { lived, was_born }
import ./questions { Asking, Status }
import ./state { Words }
import ./visits { plan_visit }

// Sam is the organizer. Ida has asked "Where did you hide?", which only Rosa witnessed, and
// `interviewer` is visiting Rosa.
pub data Cellar {
  sam: TestClient,
  ida: TestClient,
  rosa: TestClient,
  interviewer: TestClient,
  question_id: Text,
}

pub const where_to_hide = Asking {
  text: "Where did you hide?",
  place: "Leeds",
  first_year: 1945,
  last_year: none,
}

// Maya is an ordinary volunteer. Being an organizer mustn't give Sam any more say than she has.
pub type Interviewer = sam | maya

pub fn before_the_answer(who: Interviewer) -> Cellar {
  sam = founder("Sam")
  (rosa, ida) = (let_in(sam, "Rosa"), let_in(sam, "Ida"))
  interviewer = if who == :sam { copy sam } else { let_in(sam, "Maya") }
  interviewer.send(Server.lives.set_volunteering(true))
  was_born(rosa, 1936)
  lived(rosa, "Leeds", 1936)
  plan_visit(interviewer, rosa)
  question_id = ida.send(Server.questions.ask(where_to_hide))
  Cellar { sam, ida, rosa, interviewer, question_id }
}

// The interviewer has written down "In the celar."
pub fn cellar(who: Interviewer = :sam) -> Cellar {
  family = before_the_answer(who)
  family.write("In the celar.")
  family
}

pub fn Cellar.answer_id(self) -> AnswerId {
  AnswerId {
    question_id: @question_id,
    teller_id: id_of(@rosa),
    interviewer_id: id_of(@interviewer),
  }
}

pub fn Cellar.write(self, words: Words) {
  @interviewer.send(Server.answers.write(id_of(@rosa), @question_id, words))
}

pub fn Cellar.status(self) -> Status { @ida.send(Server.questions.one(@question_id)).status }
