// A visit to one relative: planning it, and the questions to take along.
import avatar { Avatar }
import calls
import drafts
import editing { Draft }
import router
import widgets/dialog
import ../../src/state { Words }
import ../../src/visits { Planned, Prompt, Sheet, Teller, Timing }
import ./answer_card { AnswerBody }
import ./layout { Field, Shell }
import ./pencil_mark { PencilMark }
import ./question_parts { QuestionIntro }
import ./wording
import ../../src/answers
import ../../src/lives { Cue }

// Whose id is in the screen's address. Once a card is used, one relative has two screens, and the
// entry's goes on taking notes.
type Addressee = relative | joined_by_card(entry_id: Text) | entry | taken_over_entry

fn addressee_of(sheet: Sheet) -> Addressee {
  match (sheet.entry_id, sheet.former_id) {
    (none, none) => :relative
    (none, some(entry_id)) => :joined_by_card(entry_id)
    (some(_), none) => :entry
    (some(_), some(_)) => :taken_over_entry
  }
}

view VisitScreen(teller_id: Text) at "/visits/{teller_id}" in Shell {
  live sheet = await Server.visits.sheet(teller_id)
  live teller = @sheet.teller

  <title>"Questions for {@teller.name}"</title>
  <div class="person">
    <Avatar name={@teller.name}/>
    <div>
      <h1>"Questions for {@teller.name}"</h1>
      <p class="muted">{wording.about(@teller)}</p>
      <PencilMark by={@teller.pencilled_by}/>
    </div>
  </div>
  match addressee_of(@sheet) {
    :taken_over_entry if @sheet.visit?.is_mine == true => <StillNotes teller={@teller}/>
    :joined_by_card(entry_id) => <UnsavedNote entry_id={entry_id} name={@teller.name}/>
    else => {}
  }
  <div class="with-aside">
    <div class="stack">
      if @sheet.prompts.is_empty() {
        <p class="empty">"{@teller.name} isn't a witness to any of the family's questions yet."</p>
      }
      for prompt in @sheet.prompts {
        <PromptCard prompt={prompt} sheet={@sheet} addressed_id={teller_id}/>
      }
    </div>
    <aside class="card stack planning">
      if @sheet.visit is some(visit) {
        <PlannedVisit visit={visit}/>
      } else {
        <Planning sheet={@sheet}/>
      }
    </aside>
  </div>
}

view StillNotes(teller: Teller) {
  <p class="alert warning taken-over">
    <span>
      "Someone has used the card, and joined as {teller.name}. What you write on this screen is still a note, which only you can see. Once you've checked that it's really them, use "
      <a href="/visits/{teller.id}">"their own screen"</a>
      "."
    </span>
  </p>
}

// What was typed before the card was used is kept on the entry's screen, which saves it as a note.
view UnsavedNote(entry_id: Text, name: Str) {
  if drafts.on_other_screens().any(draft => draft.path == "/visits/{entry_id}") {
    <p class="alert warning">
      <span>
        "Someone has used the card, and joined as {name}. You began a note, and haven't saved it. It will still be a note, which only you can see. "
        <a href="/visits/{entry_id}">"Go to what you typed"</a>
        "."
      </span>
    </p>
  }
}

view PromptCard(prompt: Prompt, sheet: Sheet, addressed_id: Text) {
  live addressee = addressee_of(sheet)
  live is_visiting = sheet.visit?.is_mine == true

  <article class="card stack prompt">
    <QuestionIntro asking={prompt.asking} link_id={prompt.question_id}>
      <span class="muted age">"Aged {prompt.age}"</span>
      if prompt.is_answered {
        <span class="badge success end">"Answered"</span>
      } else if prompt.is_forgotten {
        <span class="badge end">"Doesn't remember"</span>
      }
    </QuestionIntro>
    if prompt.answer is some(answer) {
      <AnswerBody answer={answer}/>
    } else if @is_visiting {
      <AnswerForm
        question_id={prompt.question_id}
        addressed_id={addressed_id}
        name={sheet.teller.name}
        is_note={@addressee is :entry | :taken_over_entry}
      />
    }
    if not prompt.is_answered {
      if sheet.is_own {
        <ForgottenButton prompt={prompt}/>
      } else if @addressee == :entry and @is_visiting {
        <ForgottenButton prompt={prompt} entry={sheet.teller}/>
      }
    }
  </article>
}

// It's about the user's own memory, unless there's an `entry`.
view ForgottenButton(prompt: Prompt, entry: Teller? = none) {
  live decision = calls.deciding_on(Cue { question_id: prompt.question_id, asking: prompt.asking })

  <div>
    <button
      on.click={
        await Server.lives.set_forgotten(@decision.seen, not prompt.is_forgotten, entry?.id)
      }
    >
      match (entry, prompt.is_forgotten) {
        (none, true) => "It's come back to me"
        (none, false) => "I don't remember this"
        (some(teller), true) => "It's come back to {teller.name}"
        (some(teller), false) => "{teller.name} doesn't remember this"
      }
    </button>
  </div>
}

// The words are sent under the id in the address, which stays the same whoever uses a card. That's
// what keeps a note from going to them.
view AnswerForm(question_id: Text, addressed_id: Text, name: Str, is_note: Bool) {
  var draft = Draft<Words>.blank()

  <form
    edits={edit @draft}
    key={question_id}
    on.submit={await Server.answers.write(addressed_id, question_id, form)}
  >
    <div>
      <textarea
        class="prose"
        aria-label="What {name} said"
        placeholder="What {name} said, in their own words"
        value={edit @draft}
        required
      ></textarea>
    </div>
    <drafts.Autosave name="answer {question_id}"/>
    <button>
      if is_note { "Save as a note" } else { "Save for {name} to approve" }
    </button>
  </form>
}

view Planning(sheet: Sheet) {
  <h2>"No visit is planned"</h2>
  if sheet.is_own {
    <p class="muted">"When a volunteer plans to come and see you, it will show here."</p>
  } else if sheet.refusal is some(reason) {
    <p class="muted">{reason}</p>
  } else {
    <form on.submit={await Server.visits.plan(sheet.teller.id, form)}>
      <p class="muted">"Say that you'll go, and you can write down the answers here."</p>
      <Field label="Day, if you've agreed on one" name="date" type="date"/>
      <button class="primary">"I'll make this visit"</button>
    </form>
  }
}

view PlannedVisit(visit: Planned) {
  live decision = calls.deciding_on(visit.plan)

  fn end(title: Str, accept: Str) {
    detail = "Answers that have been saved are kept. Another volunteer can then plan a visit."
    if await dialog.confirm(title, detail, accept, decline: "Not yet") {
      await Server.visits.end(@decision.seen)
      router.push("/")
    }
  }

  <h2>{wording.who_visits(visit)}</h2>
  <p class.warning={visit.is_overdue}>{wording.visit_day(visit)}</p>
  if visit.is_mine {
    <DayForm visit={visit}/>
    <button on.click={await end("End this visit?", "End it")}>"End the visit"</button>
  } else if visit.may_end {
    <button on.click={await end("Call off this visit?", "Call it off")}>
      "Call off the visit"
    </button>
  }
}

view DayForm(visit: Planned) {
  var draft = Draft.of(Timing { date: visit.plan.date })

  <form
    class="row day"
    edits={edit @draft}
    key={visit.plan.teller_id}
    on.submit={await Server.visits.move(visit.plan.teller_id, form)}
  >
    <div><input type="date" aria-label="Day" value={edit @draft.date}/></div>
    <button>"Set the day"</button>
  </form>
}
