// Pencilling someone in, and correcting their entry.
import calls
import editing { Draft }
import router
import widgets/dialog
import widgets/toasts
import ../../src/entries { Kept, Named, Particulars }
import ../../src/visits
import ./card_making { CardPanel }
import ./layout { Field, Shell }
import ./life_screen { Homes }
import ./pencil_mark { PencilMark }

view PencilInScreen() at "/pencil-in" in Shell {
  var draft = Draft<Particulars>.blank()

  <title>"Pencil someone in"</title>
  <hgroup>
    <h1>"Pencil someone in"</h1>
    <p>"A relative who has no account can still be found as a witness, and visited."</p>
  </hgroup>
  <form
    class="card reading"
    edits={edit @draft}
    key={1}
    on.submit={
      id = await Server.entries.add(form)
      form.reset()
      router.push("/pencilled/{id}")
    }
  >
    <ParticularsFields particulars={edit @draft}/>
    <footer><button class="primary">"Next, where they've lived"</button></footer>
  </form>
}

view ParticularsFields(edit particulars: Draft<Particulars>) {
  <Field label="Their name" autocomplete="off" value={edit @particulars.name} required/>
  <Field label="Year of birth" inputmode="numeric" value={edit @particulars.birth_year} required/>
  <Field
    label="Who they are in the family"
    placeholder="Grandma's older sister"
    value={edit @particulars.relation}
  />
}

view EntryScreen(id: Text) at "/pencilled/{id}" in Shell {
  live entry = await Server.entries.one(id)
  live name = @entry.particulars.name

  <title>{@name}</title>
  <header>
    <hgroup>
      <h1>{@name}</h1>
      <p><PencilMark by={@entry.pencilled_by}/></p>
    </hgroup>
    <RemoveButton entry={@entry}/>
  </header>
  <div class="with-aside aside-first">
    <div class="stack">
      <ParticularsForm entry={@entry}/>
      <Visiting entry={@entry}/>
    </div>
    <div class="stack">
      <div class="card stack">
        <h2>"Where they've lived"</h2>
        <Homes homes={@entry.homes} entry_id={id}/>
      </div>
      <CardPanel entry={@entry}/>
    </div>
  </div>
}

view ParticularsForm(entry: Kept) {
  var draft = Draft.of(entry.particulars)

  <form
    class="card"
    edits={edit @draft}
    key={entry.id}
    on.submit={
      await Server.entries.correct(entry.id, form)
      toasts.show("Saved.", kind: :success)
    }
  >
    <h2>"About them"</h2>
    <ParticularsFields particulars={edit @draft}/>
    <button>"Save"</button>
  </form>
}

view Visiting(entry: Kept) {
  live takes_visits =
    Server.visits.set_takes_visits.pending_for(entry.id)?.takes_visits else entry.takes_visits

  <div class="card stack">
    <h2>"Visits"</h2>
    <label>
      <input
        type="checkbox"
        role="switch"
        checked={@takes_visits}
        on.change={Server.visits.set_takes_visits(entry.id, checked)}
      />
      "They can have visits"
    </label>
    <a href="/visits/{entry.id}">"Questions that they could answer"</a>
  </div>
}

view RemoveButton(entry: Kept) {
  live decision = calls.deciding_on(Named { id: entry.id, name: entry.particulars.name })

  fn remove() {
    detail = "They come off the chart for good, any visit to them is called off, and any card stops working."
    if await dialog.confirm(
      "Remove {entry.particulars.name}?",
      detail,
      "Remove",
      is_destructive: true,
    ) {
      await Server.entries.remove(@decision.seen)
      router.replace("/family")
    }
  }

  <button class="ghost" on.click={await remove()}>"Remove from the family"</button>
}
