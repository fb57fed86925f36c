// Nobody can reset the password of an account that has a sign-in name, so a slip would lock it.
import calls

// The form's second field has to be named `password_again`.
pub fn check_typed_twice(password: Text, password_again: Text) {
  claim succeeds == (password == password_again)

  if password != password_again {
    fail calls.invalid("The two passwords differ. Type them again.", field: "password_again")
  }
}
