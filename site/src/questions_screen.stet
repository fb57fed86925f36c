// The family's questions, and the form that adds one.
import drafts
import editing { Draft }
import icons { Icon }
import router
import text_search
import widgets/tabs
import ../../src/questions { Asking, Listed, Status }
import ./layout { Shell }
import ./question_parts { AskingFields, QuestionHeading, WhereAndWhen }
import ./wording

view QuestionsScreen(edit show: Status = :open, edit search: Text = "") at "/questions" in Shell {
  live everything = await Server.questions.list()
  live found = @everything.filter(question => matches(question, @search.trim()))
  live shown = @found.filter(question => question.status == @show)

  <title>"Questions"</title>
  <header>
    <h1>"Questions"</h1>
    <a class="button primary" href="/ask"><Icon name={icons.plus}/>"Ask a question"</a>
  </header>
  <div class="row">
    <tabs.Tabs
      id="status"
      aria-label="Show"
      items={Status.all}
      selected={@show}
      on.select={@show = value}
    >
      view label(status) {
        "{wording.status(status)} ({@found.count(it => it.status == status)})"
      }
    </tabs.Tabs>
    <input
      class="end search"
      type="search"
      aria-label="Search"
      placeholder="A word, a place or a name"
      value={edit @search}
    />
  </div>
  <tabs.Panel id="status">
    if @everything.is_empty() {
      <p class="empty">
        "Think of a story that you've only heard half of, and ask about the rest."
      </p>
    } else if @shown.is_empty() {
      <p class="empty">"There are no such questions."</p>
    }
    <ul class="cards">
      for question in @shown { <QuestionCard question={question}/> }
    </ul>
  </tabs.Panel>
}

fn matches(question: Listed, search: Str) -> Bool {
  Asking { text, background, place, .. } = question.asking
  text_search.contains("{text} {background} {place} {question.witnesses.join(" ")}", search)
}

view QuestionCard(question: Listed) {
  <li class="card">
    <WhereAndWhen asking={question.asking}/>
    <QuestionHeading asking={question.asking} link_id={question.id}/>
    if question.status == :answered {
      <p class="witnesses success">"Told by {wording.all_of(question.told_by)}"</p>
    } else if question.witnesses.is_empty() {
      <p class="witnesses warning">"No witness yet"</p>
    } else {
      <p class="witnesses muted">"{wording.all_of(question.witnesses)} could have seen it"</p>
    }
  </li>
}

view AskScreen() at "/ask" in Shell {
  var draft = Draft<Asking>.blank()

  <title>"Ask a question"</title>
  <hgroup>
    <h1>"Ask a question"</h1>
    <p>
      "If you aren't sure of the year, give a range. Anyone who was there for part of it counts."
    </p>
  </hgroup>
  <form
    class="card reading"
    edits={edit @draft}
    key={1}
    on.submit={
      id = await Server.questions.ask(form)
      form.reset()
      router.push("/questions/{id}")
    }
  >
    <AskingFields asking={edit @draft}/>
    <drafts.Autosave name="question"/>
    <footer><button class="primary">"Post the question"</button></footer>
  </form>
}
