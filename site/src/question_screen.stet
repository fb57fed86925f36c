// One question, with those who could answer it.
import drafts
import editing { Draft }
import widgets/dialog
import ../../src/questions { Asking, Detail }
import ./book_screen { Quotes }
import ./layout { Shell }
import ./question_parts { AskingFields, Background, QuestionTitle, WhereAndWhen }
import ./residents { Residents }
import ./wording

view QuestionScreen(id: Text) at "/questions/{id}" in Shell {
  live question = await Server.questions.one(id)
  live asking = @question.asking

  <title>{@asking.text}</title>
  <header>
    <hgroup>
      <QuestionTitle asking={@asking}/>
      <p class="row">
        <WhereAndWhen asking={@asking}/>
        <span>"Asked by {@question.author}"</span>
        <span class="badge">{wording.status(@question.status)}</span>
      </p>
    </hgroup>
    if @question.may_change { <AuthorButtons id={id} question={@question}/> }
  </header>
  <Background asking={@asking}/>
  if not @question.quotes.is_empty() {
    <div class="card stack"><Quotes quotes={@question.quotes}/></div>
  }
  <h2>"Who would remember that?"</h2>
  if not @question.residents.any(resident => resident.verdict is :witness(_)) {
    <p class="alert warning">
      <span>
        "Nobody in the family is a witness yet. Widen the years, "
        <a href="/pencil-in">"pencil in"</a>
        " or invite a relative who lived in {@asking.place}, or see whether it's among "
        <a href="/places">"the family's places"</a>
        " under another name."
      </span>
    </p>
  }
  if not @question.residents.is_empty() { <Residents question={@question}/> }
}

view AuthorButtons(id: Str, question: Detail) {
  live is_set_aside = question.status == :set_aside
  var is_editing = false

  <div class="row">
    <button on.click={@is_editing = true}>"Edit"</button>
    <button class="ghost" on.click={await Server.questions.set_aside(id, not @is_set_aside)}>
      if @is_set_aside { "Reopen" } else { "Set aside" }
    </button>
  </div>
  if @is_editing {
    <QuestionEditor id={id} asking={question.asking} on.close={@is_editing = false}/>
  }
}

view QuestionEditor(id: Str, asking: Asking, on.close) {
  var draft = Draft.of(asking)

  fn cancel() {
    @draft.set(asking)  // Otherwise the draft would be kept.
    on.close()
  }

  <dialog.Dialog class="roomy" aria-label="Edit the question" on.close={cancel()}>
    <form
      edits={edit @draft}
      key={id}
      on.submit={
        await Server.questions.change(id, form)
        on.close()
      }
    >
      <h2>"Edit the question"</h2>
      <AskingFields asking={edit @draft}/>
      <drafts.Autosave name="rewording"/>
      <footer>
        <button type="button" on.click={cancel()}>"Cancel"</button>
        <button class="primary">"Save"</button>
      </footer>
    </form>
  </dialog.Dialog>
}
