// A user's own account.
import ../../src/account
import ./layout { Field, Shell }
import ./passwords { NewPasswordFields }

view AccountScreen() at "/account" in Shell {
  live is_staff = await Server.account.is_staff()
  live sign_in_name = await Server.account.my_sign_in_name()
  var is_changed = false

  fn change(old_password: Text, new_password: Text, password_again: Text) {
    passwords.check_typed_twice(new_password, password_again)
    await Server.account.change_password(old_password, new_password)
  }

  <title>"Your account"</title>
  <nav class="row">
    <a href="/">"Back"</a>
    if @is_staff { <a href="/people">"People"</a> }
  </nav>
  <h1>"Your account"</h1>
  <form
    class="card reading"
    on.submit={
      @is_changed = false
      await change(form)
      form.reset()
      @is_changed = true
    }
  >
    <Field
      label="Current password"
      name="old_password"
      type="password"
      required
      autocomplete="current-password"
    />
    if @sign_in_name is some(name) {
      <p class="alert warning">
        "You sign in as {name}, with no email, so nobody can reset your password. Write the new one down, and keep it safe."
      </p>
    }
    <NewPasswordFields
      name="new_password"
      label="New password"
      again_label="Type the new password again"
    />
    <button class="primary">"Change password"</button>
    <p role="status">
      if @is_changed { "Your password has been changed." }
    </p>
  </form>
}
