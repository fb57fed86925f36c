// Nobody can reset the password of an account that has a sign-in name, so a slip would lock it.
import calls
import ./layout { Field }

// The form's handler takes the first as `name`, and the second as `password_again`. It has to pass
// them to `check_typed_twice`, as app.stet claims.
pub view NewPasswordFields(name: Literal, label: Str, again_label: Str) {
  <NewPassword label={label} name={name}/>
  <NewPassword label={again_label} name="password_again"/>
}

view NewPassword(label: Str, name: Literal) {
  <Field label={label} name={name} type="password" required autocomplete="new-password"/>
}

pub fn check_typed_twice(password: Text, password_again: Text) {
  claim succeeds == (password == password_again)

  if password != password_again {
    fail calls.invalid("The two passwords differ. Type them again.", field: "password_again")
  }
}
