// The answers that this relative has given or written down.
import ../../src/answers { Shown }
import ./answer_card { AnswerBody }
import ./layout { Shell }
import ./left_behind_screen { LeftBehindLink }
import ./question_parts { QuestionIntro }

view AnswersScreen() at "/answers" in Shell {
  live everything = await Server.answers.mine()

  <title>"My answers"</title>
  <hgroup>
    <h1>"My answers"</h1>
    <p>"An answer stays between its teller and its interviewer until the teller approves it."</p>
  </hgroup>
  <LeftBehindLink/>
  if @everything.is_empty() {
    <p class="empty">"Answers that you give, or write down on a visit, will be here."</p>
  }
  <div class="stack reading">
    for answer in @everything key answer.wording.id { <AnswerCard answer={answer}/> }
  </div>
}

view AnswerCard(answer: Shown) {
  <article class="card stack prompt" class.my-turn={answer.is_my_turn} tabindex="-1">
    <QuestionIntro asking={answer.wording.asking} link_id={answer.wording.id.question_id}>
      <span class="muted">
        if answer.is_teller { "You told {answer.interviewer}" } else { "{answer.teller} told you" }
      </span>
    </QuestionIntro>
    <AnswerBody answer={answer}/>
  </article>
}
