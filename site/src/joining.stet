// What someone sees until they're in a family.
import calls
import router
import ../../src/family { Seat }
import ./layout { Field, Shell }
import ./second_press { hold_spot }

pub view StartFamily() {
  <h1>"Whose stories are you collecting?"</h1>
  <div class="columns">
    <form class="card" on.submit={await Server.family.start(form)}>
      <h2>"Start a family"</h2>
      <p class="muted">"You'll be its organizer, and get a link to send to your relatives."</p>
      <Field label="Family name" name="name" placeholder="The Lewins" required/>
      <button class="primary">"Start our family"</button>
    </form>
    <div class="card stack">
      <h2>"Were you invited?"</h2>
      <p class="muted">
        "If a relative has already started, don't start again. Open the link that they sent you, or ask them for it."
      </p>
      <a href="/card">"I have a card"</a>
    </div>
  </div>
}

view JoinScreen(family_id: Text) at "/join/{family_id}" in Shell {
  live name = await Server.family.name_behind_link(family_id)

  <title>"Join {@name}"</title>
  <div class="card stack notice">
    <h1>"Join {@name}"</h1>
    <p>
      "The family's organizers will see your name, and your email address or sign-in name, and can then let you in."
    </p>
    <button
      class="primary"
      on.click={
        hold_spot()
        await Server.family.ask_to_join(family_id)
        router.push("/")
      }
    >
      "Ask to join"
    </button>
  </div>
}

pub view Waiting(family_name: Str, seat: Seat?) {
  live decision = calls.deciding_on(seat)

  fn take_back() {
    hold_spot()
    await Server.family.take_back_request(@decision.seen)
  }

  <div class="card stack notice">
    <h1>"You've asked to join {family_name}"</h1>
    <p>"This page will change as soon as an organizer lets you in."</p>
    <button on.click={await take_back()}>"Take back my request"</button>
  </div>
}
