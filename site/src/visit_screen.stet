// A visit to one relative: planning it, and the questions to take along.
import avatar { Avatar }
import calls
import drafts
import editing { Draft }
import router
import widgets/dialog
import ../../src/state { Words }
import ../../src/visits { Planned, Prompt, Sheet, Teller, Timing }
import ./answer_card { AnswerBody }
import ./layout { Field, Shell }
import ./pencil_mark { PencilMark }
import ./question_parts { Background, WhereAndWhen }
import ./wording
import ../../src/answers
import ../../src/lives { Cue }

view VisitScreen(teller_id: Text) at "/visits/{teller_id}" in Shell {
  live sheet = await Server.visits.sheet(teller_id)
  live teller = @sheet.teller

  <title>"Questions for {@teller.name}"</title>
  <div class="person">
    <Avatar name={@teller.name}/>
    <div>
      <h1>"Questions for {@teller.name}"</h1>
      <p class="muted">{wording.about(@teller)}</p>
      <PencilMark by={@teller.pencilled_by}/>
    </div>
  </div>
  if @sheet.entry_id is some(entry_id)
      and entry_id != @teller.id
      and @sheet.visit?.is_mine == true {
    <p class="alert warning taken-over">
      <span>
        "Someone has used the card, and joined as {@teller.name}. What you write on this screen is still a note, which only you can see. Once you've checked that it's really them, use "
        <a href="/visits/{@teller.id}">"their own screen"</a>
        "."
      </span>
    </p>
  }
  if @sheet.former_id is some(former_id) { <UnsavedNote entry_id={former_id} name={@teller.name}/> }
  <div class="with-aside">
    <div class="stack">
      if @sheet.prompts.is_empty() {
        <p class="empty">"{@teller.name} isn't a witness to any of the family's questions yet."</p>
      }
      for prompt in @sheet.prompts {
        <PromptCard prompt={prompt} sheet={@sheet}/>
      }
    </div>
    <aside class="card stack planning">
      if @sheet.visit is some(visit) {
        <PlannedVisit visit={visit}/>
      } else {
        <Planning sheet={@sheet}/>
      }
    </aside>
  </div>
}

// What was typed before the card was used is kept on the entry's screen, which saves it as a note.
view UnsavedNote(entry_id: Text, name: Str) {
  if drafts.on_other_screens().any(draft => draft.path == "/visits/{entry_id}") {
    <p class="alert warning">
      <span>
        "Someone has used the card, and joined as {name}. You began a note, and haven't saved it. It will still be a note, which only you can see. "
        <a href="/visits/{entry_id}">"Go to what you typed"</a>
        "."
      </span>
    </p>
  }
}

view PromptCard(prompt: Prompt, sheet: Sheet) {
  <article class="card stack prompt">
    <p class="row">
      <WhereAndWhen asking={prompt.asking}/><span class="muted age">"Aged {prompt.age}"</span>
      if prompt.is_answered {
        <span class="badge success end">"Answered"</span>
      } else if prompt.is_forgotten {
        <span class="badge end">"Doesn't remember"</span>
      }
    </p>
    <h2 dir="auto"><a href="/questions/{prompt.question_id}">{prompt.asking.text}</a></h2>
    <Background asking={prompt.asking}/>
    if prompt.answer is some(answer) {
      <AnswerBody answer={answer}/>
    } else if sheet.visit?.is_mine == true {
      <AnswerForm question_id={prompt.question_id} teller={sheet.teller} entry_id={sheet.entry_id}/>
    }
    if not prompt.is_answered {
      if sheet.is_own {
        <ForgottenButton prompt={prompt}/>
      } else if sheet.teller.pencilled_by is not none and sheet.visit?.is_mine == true {
        <ForgottenButton prompt={prompt} entry={sheet.teller}/>
      }
    }
  </article>
}

// It's about the user's own memory, unless there's an `entry`.
view ForgottenButton(prompt: Prompt, entry: Teller? = none) {
  live decision = calls.deciding_on(Cue { question_id: prompt.question_id, asking: prompt.asking })

  <div>
    <button
      on.click={
        await Server.lives.set_forgotten(@decision.seen, not prompt.is_forgotten, entry?.id)
      }
    >
      match (entry, prompt.is_forgotten) {
        (none, true) => "It's come back to me"
        (none, false) => "I don't remember this"
        (some(teller), true) => "It's come back to {teller.name}"
        (some(teller), false) => "{teller.name} doesn't remember this"
      }
    </button>
  </div>
}

view AnswerForm(question_id: Text, teller: Teller, entry_id: Text?) {
  var draft = Draft<Words>.blank()

  <form
    edits={edit @draft}
    key={question_id}
    on.submit={await Server.answers.write(entry_id else teller.id, question_id, form)}
  >
    <div>
      <textarea
        class="prose"
        aria-label="What {teller.name} said"
        placeholder="What {teller.name} said, in their own words"
        value={edit @draft}
        required
      ></textarea>
    </div>
    <drafts.Autosave name="answer {question_id}"/>
    <button>
      if entry_id is none { "Save for {teller.name} to approve" } else { "Save as a note" }
    </button>
  </form>
}

view Planning(sheet: Sheet) {
  <h2>"No visit is planned"</h2>
  if sheet.is_own {
    <p class="muted">"When a volunteer plans to come and see you, it will show here."</p>
  } else if sheet.refusal is some(reason) {
    <p class="muted">{reason}</p>
  } else {
    <form on.submit={await Server.visits.plan(sheet.teller.id, form)}>
      <p class="muted">"Say that you'll go, and you can write down the answers here."</p>
      <Field label="Day, if you've agreed on one" name="date" type="date"/>
      <button class="primary">"I'll make this visit"</button>
    </form>
  }
}

view PlannedVisit(visit: Planned) {
  live decision = calls.deciding_on(visit.plan)

  fn end(title: Str, accept: Str) {
    detail = "Answers that have been saved are kept. Another volunteer can then plan a visit."
    if await dialog.confirm(title, detail, accept, decline: "Not yet") {
      await Server.visits.end(@decision.seen)
      router.push("/")
    }
  }

  <h2>{wording.who_visits(visit)}</h2>
  <p class.warning={visit.is_overdue}>{wording.visit_day(visit)}</p>
  if visit.is_mine {
    <DayForm visit={visit}/>
    <button on.click={await end("End this visit?", "End it")}>"End the visit"</button>
  } else if visit.may_end {
    <button on.click={await end("Call off this visit?", "Call it off")}>
      "Call off the visit"
    </button>
  }
}

view DayForm(visit: Planned) {
  var draft = Draft.of(Timing { date: visit.plan.date })

  <form
    class="row day"
    edits={edit @draft}
    key={visit.plan.teller_id}
    on.submit={await Server.visits.move(visit.plan.teller_id, form)}
  >
    <div><input type="date" aria-label="Day" value={edit @draft.date}/></div>
    <button>"Set the day"</button>
  </form>
}
