// An answer as its teller or its interviewer sees it, with what each may do to it.
import calls
import drafts
import editing { Draft }
import icons { Icon }
import locale
import extra/diff_view
import extra/prose_diff
import widgets/toasts
import ../../src/answers { Arrival, Shown, Wording }
import ../../src/questions { Asking }
import ./question_parts { Background, Prose, WhereAndWhen }
import ./second_press { confirm_and_hold, hold_spot }

pub view AnswerBody(answer: Shown) {
  var is_editing = false

  <Privacy answer={answer}/>
  if answer.earlier_asking is some(asking) {
    <QuestionChanged earlier={asking} was_approved={answer.last_approved is not none}/>
  }
  if answer.stage is :ready_note(arrival) { <CheckFirst teller={answer.teller} arrival={arrival}/> }
  if answer.stage is :change_requested(request) {
    <p class="alert warning request">
      "{if answer.is_teller { "You" } else { answer.teller }} asked for a change: "
      <span>{request}</span>
    </p>
  }
  if @is_editing {
    <AnswerEditor answer={answer} on.close={@is_editing = false}/>
  } else {
    if answer.stage == :edit_waiting { <h3 class="eyebrow">"The new words"</h3> }
    <Prose class="words" text={answer.wording.words}/>
    if answer.last_approved is some(earlier) and earlier != answer.wording.words {
      if answer.stage == :edit_waiting {
        <h3 class="eyebrow">"What the family sees"</h3>
        <Prose class="in-book" text={earlier}/>
      }
      <details open={answer.stage == :edit_waiting and answer.is_teller}>
        <summary>"What has changed since it was approved"</summary>
        <diff_view.Prose
          before={prose_diff.from_text(earlier)}
          after={prose_diff.from_text(answer.wording.words)}
        />
      </details>
    }
  }

  // This stays during an edit, to keep its request and to notice the other person's changes.
  <AnswerButtons answer={answer} is_editing={@is_editing} on.edit={@is_editing = true}/>
}

view QuestionChanged(earlier: Asking, was_approved: Bool) {
  <div class="alert warning stack question-changed" role="note">
    <p>
      "The question has changed since this was {if was_approved { "last approved" } else { "written down" }}. It was:"
    </p>
    <WhereAndWhen asking={earlier}/>
    <Prose text={earlier.text}/>
    <Background asking={earlier}/>
  </div>
}

view CheckFirst(teller: Str, arrival: Arrival) {
  <p class="alert warning check-first">
    "{arrival.card_maker} made the card, which was used on {locale.date_time(arrival.used_at)} by someone who goes by {arrival.name}. Whoever holds a card could pose as {teller}, so check with {teller} before you pass this on."
  </p>
}

fn is_in_book(answer: Shown) -> Bool { answer.stage is :approved | :edit_waiting }

fn is_note(answer: Shown) -> Bool { answer.stage is :note | :ready_note(_) | :stranded_note }

view Privacy(answer: Shown) {
  live other = if answer.is_teller { answer.interviewer } else { answer.teller }

  if answer.stage == :approved {
    <p class="privacy success"><Icon name={icons.book_open}/>"Approved, and in the family book."</p>
  } else if answer.stage == :edit_waiting {
    <p class="privacy muted">
      <Icon name={icons.lock}/>
      "{progress(answer)} The book keeps the approved words, and only you and {@other} can see the new ones."
    </p>
  } else if is_note(answer) {
    <p class="privacy muted">
      <Icon name={icons.lock}/>"This is a note, which only you can see. {progress(answer)}"
    </p>
  } else {
    <p class="privacy muted">
      <Icon name={icons.lock}/>"{progress(answer)} Only you and {@other} can see it."
    </p>
  }
}

fn progress(answer: Shown) -> Text {
  match (answer.stage, answer.is_teller) {
    (:awaiting_approval, true) => "Waiting for your approval."
    (:awaiting_approval, false) => "Waiting for {answer.teller} to approve."
    (:edit_waiting, true) => "{answer.interviewer} has made a change, which is waiting for you."
    (:edit_waiting, false) => "Your change is waiting for {answer.teller}."
    (:kept_private, true) => "You're keeping this private."
    (:kept_private, false) => "{answer.teller} is keeping this private."
    (:note, _) => "You can pass it on once {answer.teller} has joined by a card."
    (:ready_note(_), _) => "It's ready to pass on."
    (:stranded_note, _) => "It can't be passed on, as {answer.teller} is no longer in the family."
    else => "Not approved."
  }
}

view AnswerButtons(answer: Shown, is_editing: Bool, on.edit) {
  live decision = calls.deciding_on(answer.wording)
  var is_requesting = false

  fn approve() {
    hold_spot()
    await Server.answers.approve(@decision.seen)
    toasts.show("Thank you. It's in the family book.", kind: :success)
  }

  fn keep_old_words() {
    hold_spot()
    await Server.answers.keep_old_words(@decision.seen)
  }

  fn make_private() {
    hold_spot()
    await Server.answers.make_private(answer.wording.id)
  }

  fn pass_on(to: Str) {
    title = "Have you checked with {answer.teller}?"
    detail = "Whoever used the card will be able to read this, and approve it as {to}."
    if await confirm_and_hold(title, detail, "Yes, pass it on", decline: "Not yet") {
      await Server.answers.pass_on(@decision.seen)
      toasts.show("It's now waiting for {to} to approve.", kind: :success)
    }
  }

  fn discard() {
    (title, detail) = if is_note(answer) {
      ("Delete this note?", "It can't be brought back.")
    } else {
      ("Delete this answer?", "It will be gone for both of you, and can't be brought back.")
    }

    if await confirm_and_hold(title, detail, "Delete it", is_destructive: true) {
      await Server.answers.discard(@decision.seen)
    }
  }

  if not is_editing {
    <div class="row answer-buttons">
      if answer.is_teller and answer.stage != :approved {
        <button class="primary" on.click={await approve()}>
          if is_in_book(answer) { "Approve the new words" } else { "Approve and share" }
        </button>
      }
      if answer.is_teller and answer.stage == :edit_waiting {
        <button on.click={await keep_old_words()}>"Keep the old words"</button>
      }
      if answer.stage is :ready_note(arrival) {
        <button class="primary" on.click={await pass_on(arrival.name)}>"Pass it on"</button>
      }
      if answer.may_edit { <button on.click={on.edit()}>"Edit"</button> }
      if answer.is_teller and answer.stage != :approved {
        <button on.click={@is_requesting = true}>"Ask for a change"</button>
      }
      if answer.is_teller and answer.stage != :kept_private {
        <button on.click={await make_private()}>
          if is_in_book(answer) { "Take it out of the book" } else { "Keep it private" }
        </button>
      }
      if answer.may_discard {
        <button class="ghost end" on.click={await discard()}>"Delete"</button>
      }
    </div>
  }
  if @is_requesting {
    <RequestForm answer={answer} on.close={@is_requesting = false}/>
  }
}

view RequestForm(answer: Shown, on.close) {
  live decision = calls.deciding_on(answer.wording)

  <form
    on.submit={
      hold_spot()
      await Server.answers.request_change(@decision.seen, form)
      on.close()
    }
  >
    <div>
      <label>
        "What should {answer.interviewer} change?"
        <textarea name="request" required autofocus></textarea>
      </label>
    </div>
    if is_in_book(answer) {
      <p class="alert warning">
        "Asking takes this out of the family book until you approve it again."
      </p>
    }
    <div class="row">
      <button>"Send"</button>
      <button type="button" class="ghost" on.click={on.close()}>"Cancel"</button>
    </div>
  </form>
}

view AnswerEditor(answer: Shown, on.close) {
  var draft = Draft.of(answer.wording.words)
  live id = answer.wording.id

  <form
    edits={edit @draft}
    key={@id}
    on.submit={
      hold_spot()
      await Server.answers.revise(@id, form)
      on.close()
    }
  >
    <div>
      <textarea
        class="prose"
        aria-label="The answer"
        value={edit @draft}
        required
        autofocus
      ></textarea>
    </div>
    <drafts.Autosave name="edit {@id.question_id} {@id.teller_id} {@id.interviewer_id}"/>
    if is_in_book(answer) and answer.is_teller {
      <p class="alert warning">
        "Saving a change takes this out of the family book until you approve it again."
      </p>
    } else if is_in_book(answer) {
      <p class="alert">
        "The family will see the approved words until {answer.teller} approves your change."
      </p>
    }
    <div class="row">
      <button class="primary">"Save the change"</button>
      <button
        type="button"
        class="ghost"
        on.click={
          form.reset()
          on.close()
        }
      >
        "Cancel"
      </button>
    </div>
  </form>
}
