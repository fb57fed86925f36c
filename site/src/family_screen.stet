// Who is in the family, and who is asking to join.
import avatar { Avatar }
import browser
import calls
import icons { Icon }
import router
import widgets/dialog
import widgets/menus
import widgets/toasts
import ../../src/family { Departure, Newcomer, Person, Roster, Standing }
import ../../src/lifelines
import ./family_timeline { FamilyTimeline }
import ./layout { Shell }
import ./pencil_mark { PencilMark }
import ./second_press { hold_spot }
import ./wording
import ../../src/visits

view FamilyScreen() at "/family" in Shell {
  live roster = await Server.family.roster()
  live lives = await Server.lifelines.everyone()

  <title>"Family"</title>
  <header>
    <h1>"Family"</h1>
    <div class="row">
      <a class="button" href="/pencil-in"><Icon name={icons.pencil}/>"Pencil someone in"</a>
      <a class="button" href="/places"><Icon name={icons.map_pin}/>"Places"</a>
    </div>
  </header>
  if @roster.should_name_organizer {
    <p class="alert advice">
      "You're the only organizer. Name a second, so that someone can still let relatives in if you can't. Choose “Make an organizer” in the menu beside their name."
    </p>
  }
  if not @roster.newcomers.is_empty() {
    <div class="card my-turn">
      <h2>"Asking to join"</h2>
      <ul class="list newcomers">
        for newcomer in @roster.newcomers key newcomer.seat.id {
          <NewcomerRow newcomer={newcomer}/>
        }
      </ul>
    </div>
  }
  <FamilyTimeline lifelines={@lives}/>
  <div class="with-aside">
    <div class="card">
      <h2>{@roster.people.size.with_noun("relative", "relatives")}</h2>
      <ul class="list people">
        for person in @roster.people key person.seat.id {
          <PersonRow person={person} roster={@roster}/>
        }
      </ul>
    </div>
    <Invitation family_id={@roster.family_id}/>
  </div>
}

view NewcomerRow(newcomer: Newcomer) {
  live decision = calls.deciding_on(newcomer.seat)

  fn decide(standing: Standing) {
    hold_spot()
    await Server.family.set_standing(@decision.seen, standing)
  }

  <li tabindex="-1">
    <Avatar name={newcomer.name}/>
    <div>{newcomer.name}<small>{newcomer.email}</small></div>
    <span class="buttons">
      <button aria-label="Turn {newcomer.name} away" on.click={await decide(:left)}>
        "Turn away"
      </button>
      <button class="primary" aria-label="Let {newcomer.name} in" on.click={await decide(:member)}>
        "Let in"
      </button>
    </span>
  </li>
}

view PersonRow(person: Person, roster: Roster) {
  <li tabindex="-1">
    <Avatar name={person.teller.name}/>
    <div>
      <strong><a href="/visits/{person.seat.id}">{person.teller.name}</a></strong>
      if person.seat.standing == :organizer { <span class="badge">"Organizer"</span> }
      if person.is_volunteer { <span class="badge success">"Volunteer"</span> }
      if not person.takes_visits { <span class="badge warning">"No visits"</span> }
      <small>{wording.about(person.teller)}</small>
      <PencilMark by={person.teller.pencilled_by}/>
      if person.restart_refusal is some(reason) { <small>{reason}</small> }
    </div>
    if person.is_me {
      <LeaveButton departure={roster.departure}/>
    } else if person.may_correct {
      <a
        class="button ghost small"
        href="/pencilled/{person.seat.id}"
        aria-label="Manage {person.teller.name}"
      >
        "Manage"
      </a>
    } else if roster.may_organize {
      <PersonMenu person={person}/>
    }
  </li>
}

view LeaveButton(departure: Departure) {
  live decision = calls.deciding_on(departure)

  fn leave() {
    detail = if departure.is_last {
      "You're the only one here, so nobody will ever see its questions or its book again, apart from their own stories."
    } else {
      "Your planned visits are called off. Answers that you've approved stay in the book, and you can still take them out later."
    }

    if await dialog.confirm(
      "Leave this family?",
      detail,
      "Leave the family",
      is_destructive: true,
    ) {
      await Server.family.leave(@decision.seen)
      router.push("/")
    }
  }

  <button class="ghost small" on.click={await leave()}>"Leave"</button>
}

view PersonMenu(person: Person) {
  live decision = calls.deciding_on(person.seat)

  fn remove() {
    detail = "They'll no longer see anything here but their own stories, which stay in the book unless they take them out."
    if await dialog.confirm(
      "Remove {person.teller.name}?",
      detail,
      "Remove",
      is_destructive: true,
    ) {
      await Server.family.set_standing(@decision.seen, :left)
    }
  }

  <menus.Menu class="ghost icon" aria-label="Manage {person.teller.name}">
    view label() { <Icon name={icons.ellipsis}/> }
    if person.seat.standing == :organizer {
      <menus.MenuItem on.click={await Server.family.set_standing(@decision.seen, :member)}>
        "No longer an organizer"
      </menus.MenuItem>
    } else {
      <menus.MenuItem on.click={await Server.family.set_standing(@decision.seen, :organizer)}>
        "Make an organizer"
      </menus.MenuItem>
    }
    <menus.MenuItem
      disabled={person.restart_refusal is not none}
      on.click={await Server.visits.set_takes_visits(person.seat.id, not person.takes_visits)}
    >
      if person.takes_visits { "Can't have visits" } else { "Can have visits again" }
    </menus.MenuItem>
    <menus.MenuItem on.click={await remove()}>"Remove from the family"</menus.MenuItem>
  </menus.Menu>
}

view Invitation(family_id: Str) {
  var origin = ""

  task find_origin { @origin = browser.window.location.origin }

  live link = "{@origin}/join/{family_id}"

  fn copy_link() {
    if await Clipboard.write(@link) {
      toasts.show("The link is copied.", kind: :success)
    } else {
      toasts.show("Your browser wouldn't copy it. Select the link, and copy it yourself.")
    }
  }

  <aside class="card stack">
    <h2>"Invite a relative"</h2>
    <p class="muted">"Send them this link. They'll see nothing until an organizer lets them in."</p>
    <div class="input">
      <input aria-label="Invitation link" readonly value={@link}/>
      <button on.click={await copy_link()}>"Copy"</button>
    </div>
  </aside>
}
