// The visit that would cover the most questions that still count, and those that cover the rest.
import avatar { Avatar }
import ../../src/overview { Overview, Suggestion }
import ./pencil_mark { PencilMark }
import ./question_parts { QuestionLink, WhereAndWhen }
import ./wording

// A card lists this many questions. The visit's own screen has them all.
const max_listed = 6

pub view Suggestions(overview: Overview) {
  <div class="stack">
    if overview.suggestions.first() is some(best) {
      <article class="card stack best-visit">
        <p class="eyebrow">"The best next visit"</p>
        <Visited suggestion={best} is_best={true}/>
        <p class="coverage">
          "Could answer "
          <strong>"{best.covers.size} of {overview.unanswered}"</strong>
          " unanswered {if overview.unanswered == 1 { "question" } else { "questions" }}"
        </p>
        <CoveredQuestions suggestion={best}/>
      </article>
    } else {
      <NoSuggestion overview={overview}/>
    }
    for i, later in overview.suggestions if i > 0 key later.teller.id {
      <article class="card stack later-visit">
        <p class="eyebrow">"After that, {later.covers.size} more"</p>
        <Visited suggestion={later} is_best={false}/>
        <CoveredQuestions suggestion={later}/>
      </article>
    }
  </div>
}

view NoSuggestion(overview: Overview) {
  <div class="card stack">
    <p class="eyebrow">"The best next visit"</p>
    if overview.unanswered == 0 {
      <h2>"What have you always wondered?"</h2>
      <p>"No question is waiting. " <a href="/ask">"Ask one"</a> ", and see who was there."</p>
    } else if overview.written_down > 0 {
      <h2>"All that can be asked is written down"</h2>
      <p>"See what's still waiting under " <a href="/answers">"My answers"</a> "."</p>
    } else {
      <h2>"There's nobody to ask yet"</h2>
      <p>
        <a href="/family">"Invite older relatives"</a>
        ", and have them say where they've lived. Or "
        <a href="/pencil-in">"pencil someone in"</a>
        ", and say it for them."
      </p>
    }
  </div>
}

view Visited(suggestion: Suggestion, is_best: Bool) {
  live teller = suggestion.teller

  <div class="person">
    <Avatar name={@teller.name}/>
    <div>
      <h2>{@teller.name}</h2>
      <p class="muted">{wording.about(@teller)}</p>
      <PencilMark by={@teller.pencilled_by}/>
    </div>
    <a
      class="button"
      class.primary={is_best}
      href="/visits/{@teller.id}"
      aria-label="{if suggestion.may_plan { "Plan a visit to" } else { "See the questions for" }} {@teller.name}"
    >
      if suggestion.may_plan { "Plan a visit" } else { "See the questions" }
    </a>
  </div>
  if suggestion.visit is some(visit) {
    <p class="status success">"{wording.who_visits(visit)} · {wording.visit_day(visit)}"</p>
  }
}

view CoveredQuestions(suggestion: Suggestion) {
  live unlisted = suggestion.covers.size - max_listed

  <ul class="covered">
    for i, question in suggestion.covers if i < max_listed {
      <li>
        <QuestionLink asking={question.asking} id={question.id}/>
        <WhereAndWhen asking={question.asking}/>
      </li>
    }
    if @unlisted > 0 { <li class="muted">"and {@unlisted} more"</li> }
  </ul>
}
