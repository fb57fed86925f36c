// Making an entry's card, to print or to show.
import browser
import calls
import icons { Icon }
import locale
import widgets/dialog
import ../../src/cards { Issued }
import ../../src/entries { Kept }

pub view CardPanel(entry: Kept) {
  live name = entry.particulars.name

  // The server can't send this again.
  var code: Text? = none

  fn make() {
    if entry.card is not none {
      detail = "The card that was made before will stop working."
      if not await dialog.confirm("Replace the card?", detail, "Replace it") { return }
    }

    @code = await Server.cards.make(entry.id)
  }

  <div class="card stack card-panel">
    <h2>"Let them join"</h2>
    <p class="muted">
      "With a card, {@name} can take this entry over and approve their own stories, with no email. Hand it only to them, since whoever holds it can join in their place."
    </p>
    if not entry.may_make_card {
      <p>"Ask an organizer to make one."</p>
    } else {
      if entry.card is some(card) { <IssuedCard card={card}/> }
      <div>
        <button on.click={await make()}>
          if entry.card is none { "Make a card" } else { "Make a new card" }
        </button>
      </div>
    }
  </div>
  if @code is some(code) {
    <NewCard name={@name} code={code} expires_at={entry.card?.expires_at} on.close={@code = none}/>
  }
}

view IssuedCard(card: Issued) {
  live decision = calls.deciding_on(card)

  <p class="row issued">
    <span>
      "{card.maker} has made a card, which works until {locale.date_time(card.expires_at)}."
    </span>
    <button class="small" on.click={await Server.cards.cancel(@decision.seen)}>
      "Cancel the card"
    </button>
  </p>
}

// A dialog is printed in place of the page.
view NewCard(name: Str, code: Str, expires_at: Moment?, on.close) {
  var origin = ""

  task find_origin { @origin = browser.window.location.origin }

  live in_fours = code.bytes.chunks(4).map(group => group.utf8_lossy()).join("-")

  <dialog.Dialog class="roomy" aria-label="A card for {name}" on.close={on.close()}>
    <div class="stack joining-card">
      <p class="eyebrow"><Icon name={icons.book_heart}/>"Who Would Remember That"</p>
      <h2>"A card for {name}"</h2>
      <p>"To join your family, go to " <strong>"{@origin}/card"</strong> " and type this code:"</p>
      <p class="card-code">{@in_fours}</p>
      // A browser doesn't send what follows the # to any server, so it stays out of access logs.
      <p>"Or open this link: " <span class="card-link">"{@origin}/card#{@in_fours}"</span></p>
      <p>
        "It works once"
        if expires_at is some(moment) { ", until {locale.date_time(moment)}" }
        ". Keep it to yourself."
      </p>
      <p class="alert warning screen-only">"This is the only time that the card is shown."</p>
      <div class="row screen-only">
        <button class="primary" on.click={browser.window.print()}>
          <Icon name={icons.printer}/>"Print"
        </button>
        <button on.click={on.close()}>"Done"</button>
      </div>
    </div>
  </dialog.Dialog>
}
