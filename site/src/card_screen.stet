// Joining a family by a card, whose link is /card#CODE.
import calls
import router
import ../../src/account
import ../../src/cards { Face }
import ./layout { Field, Plain, sign_out }
import ./passwords { NewPasswordFields }
import ./sign_in { SignInForm }

view CardScreen() at "/card" in Plain {
  live account_name = await Server.account.name_if_signed_in()
  var opened: (Text, Face)? = none
  var refusal = ""

  action open(code: Text) {
    restart if running

    (@opened, @refusal) = (none, "")
    if code.is_empty() { return }
    face = await Server.cards.face(code) catch error {
      @refusal = error.message
      return
    }

    @opened = (copy code, face)
    router.replace("/card#{code}")  // so that it's still there after a sign-in
  }

  live linked_code = router.fragment()

  task follow_link {
    restart on @linked_code

    if @opened?.0 != @linked_code { open(@linked_code) }
  }

  <title>"Join with a card"</title>
  if @opened is some((code, face)) {
    <hgroup>
      <h1>"Join {face.family_name}"</h1>
      <p>"This card is for {face.name}."</p>
    </hgroup>
    if @account_name is some(name) {
      <WithOwnAccount code={code} name={name}/>
    } else {
      <AsVisitor code={code} face={face}/>
    }
  } else {
    <h1>"Join with a card"</h1>
    <form class="card" on.submit={open(form)}>
      <Field
        label="The code on your card"
        name="code"
        required
        autocomplete="one-time-code"
        autocapitalize="none"
        spellcheck="false"
        autofocus
      />
      if not @refusal.is_empty() { <p class="alert danger" role="alert">{@refusal}</p> }
      <button class="primary">"Continue"</button>
    </form>
  }
  <p><a href="/">"Go to the first page"</a></p>
}

view WithOwnAccount(code: Text, name: Str) {
  <div class="card stack">
    <p>
      "You're signed in as {name}, and will join under that name. If that isn't you, sign out first."
    </p>
    <div class="row">
      <button
        class="primary"
        on.click={
          await Server.cards.use(code)
          router.replace("/")
        }
      >
        "Join as {name}"
      </button>
      <button on.click={await sign_out("/card#{code}")}>"Sign out"</button>
    </div>
  </div>
}

view AsVisitor(code: Text, face: Face) {
  var has_account = false

  action join(name: account.UserName, sign_in_name: Text, password: Text, password_again: Text) {
    skip if running

    passwords.check_typed_twice(password, password_again)
    await Server.cards.join(code, name, sign_in_name, password) catch error {
      if error.kind is not :uncertain { fail error }
      fail calls.invalid(
        "You may have joined. Go to the first page, and if you can't sign in, try again."
      )
    }

    router.replace("/")
  }

  if @has_account {
    <SignInForm/>
  } else {
    <form class="card" on.submit={join(form)}>
      <Field label="Your name" name="name" value={face.name} required autocomplete="name"/>
      <Field
        label="Choose a sign-in name"
        name="sign_in_name"
        required
        autocomplete="username"
        autocapitalize="none"
        spellcheck="false"
      />
      <p class="alert warning">
        "Nobody can reset this password if you forget it, as you're joining without email. Write it down, with your sign-in name, and keep them safe."
      </p>
      <NewPasswordFields
        name="password"
        label="Choose a password"
        again_label="Type the password again"
      />
      <button class="primary">"Join"</button>
    </form>
  }
  <button on.click={@has_account = not @has_account}>
    if @has_account { "I don't have an account" } else { "I already have an account" }
  </button>
}
