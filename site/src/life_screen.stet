// Where a relative says when they were born, where they've lived, and how they can help.
import calls
import editing { Draft }
import widgets/dialog
import widgets/toasts
import ../../src/lives { About, OwnHome, OwnLife, Stay }
import ./place_field { PlaceField }
import ./layout { Field, Shell }
import ./wording
import ../../src/visits

view LifeScreen() at "/life" in Shell {
  live life = await Server.lives.mine()

  <title>"My life"</title>
  <hgroup>
    <h1>"My life"</h1>
    <p>
      "This is how your family finds out which questions you could answer. They can all see it."
    </p>
  </hgroup>
  <div class="with-aside aside-first">
    <div class="stack">
      <AboutForm about={@life.about}/>
      <Helping life={@life}/>
    </div>
    <div class="card stack">
      <h2>"Where you've lived"</h2>
      if @life.about is none {
        <p class="empty">"First save the year that you were born."</p>
      } else {
        <Homes homes={@life.homes}/>
      }
    </div>
  </div>
}

view AboutForm(about: About?) {
  var draft = Draft.of(about)

  <form
    class="card"
    edits={edit @draft}
    key={1}
    on.submit={
      await Server.lives.set_about(form)
      toasts.show("Saved.", kind: :success)
    }
  >
    <h2>"About you"</h2>
    <Field label="Year of birth" inputmode="numeric" value={edit @draft.birth_year} required/>
    <Field
      label="Who you are in the family"
      placeholder="Grandma's younger sister"
      value={edit @draft.relation}
    />
    <button class.primary={about is none}>"Save"</button>
  </form>
}

view Helping(life: OwnLife) {
  live is_volunteer =
    Server.lives.set_volunteering.pending.last()?.args.is_volunteer else life.is_volunteer
  live takes_visits =
    Server.visits.set_takes_visits.pending_for(life.id)?.takes_visits else life.takes_visits

  <div class="card stack">
    <h2>"Visits"</h2>
    <label>
      <input
        type="checkbox"
        role="switch"
        checked={@is_volunteer}
        on.change={Server.lives.set_volunteering(checked)}
      />
      "I volunteer to interview relatives"
    </label>
    <label>
      <input
        type="checkbox"
        role="switch"
        checked={@takes_visits}
        on.change={Server.visits.set_takes_visits(life.id, checked)}
      />
      "I'm happy to be interviewed"
    </label>
    <a href="/visits/{life.id}">"Questions that you could answer"</a>
  </div>
}

// These are the user's own, unless there's an `entry_id`.
pub view Homes(homes: List<OwnHome>, entry_id: Text? = none) {
  var draft = Draft<Stay>.blank()

  if homes.is_empty() {
    <p class="muted">
      "Begin with where {if entry_id is none { "you" } else { "they" }} were born. A year or so out is better than nothing."
    </p>
  } else {
    <ul class="list homes">
      for home in homes { <HomeRow home={home} entry_id={entry_id}/> }
    </ul>
  }
  <form
    edits={edit @draft}
    key={1}
    on.submit={
      await Server.lives.add_home(form, entry_id)
      form.reset()
    }
  >
    <StayFields stay={edit @draft}/>
    <footer><button class="primary">"Add this place"</button></footer>
  </form>
}

view HomeRow(home: OwnHome, entry_id: Text?) {
  live decision = calls.deciding_on(home)
  live period = wording.stay(home.stay.moved_in, home.stay.moved_out)
  live label = "{home.stay.place}, {@period}"
  var is_editing = false

  fn remove() {
    if await dialog.confirm("Remove {@label}?", accept: "Remove it", is_destructive: true) {
      await Server.lives.remove_home(@decision.seen, entry_id)
    }
  }

  <li tabindex="-1">
    <div><strong>{home.stay.place}</strong><small>{@period}</small></div>
    <span class="buttons">
      <button class="ghost" aria-label="Change {@label}" on.click={@is_editing = true}>
        "Change"
      </button>
      <button class="ghost" aria-label="Remove {@label}" on.click={await remove()}>"Remove"</button>
    </span>
    if @is_editing {
      <HomeEditor home={home} entry_id={entry_id} on.close={@is_editing = false}/>
    }
  </li>
}

view HomeEditor(home: OwnHome, entry_id: Text?, on.close) {
  var draft = Draft.of(home.stay)

  <dialog.Dialog class="roomy" aria-label="Change a place" on.close={on.close()}>
    <form
      edits={edit @draft}
      key={home.id}
      on.submit={
        await Server.lives.change_home(home.id, form, entry_id)
        on.close()
      }
    >
      <h2>"Change a place"</h2>
      <StayFields stay={edit @draft}/>
      <footer>
        <button type="button" on.click={on.close()}>"Cancel"</button>
        <button class="primary">"Save the change"</button>
      </footer>
    </form>
  </dialog.Dialog>
}

view StayFields(edit stay: Draft<Stay>) {
  <div class="place-and-years">
    <PlaceField label="Place" place={edit @stay.place}/>
    <Field
      label="From"
      inputmode="numeric"
      placeholder="Year"
      value={edit @stay.moved_in}
      required
    />
    <Field
      label="Until"
      inputmode="numeric"
      placeholder="Still there"
      value={edit @stay.moved_out}
    />
  </div>
}
