// Joining, signing in, and a user's own account.
import calls
import error
import unicode
import server/account as logins
import server/backend { Password, Session, User }
import ../share/joining { anyone_may_join }
import ./account_mail
import ./roles { Role }
import ./state { database, Relative, State }

pub type UserName = state.UserName

pub fn name_of(db: State, user_id: Str) -> Text { db.names.get(user_id) else "" }

// The name of whoever added this relative, while they're only pencilled in.
pub fn pencilled_by(db: State, relative: Relative) -> Text? {
  relative.pencilled_by.map(id => name_of(db, id))
}

export query my_name(user: User, db: State) -> Text { name_of(db, user.id) }

// Returns none for a visitor.
export query name_if_signed_in(user: User?, db: State) -> Text? by anyone {
  user.map(it => name_of(db, it.id))
}

// Returns none for someone who signs in with an email address.
export query my_sign_in_name(user: User) -> Text? {
  login = copy (database.members().get(user.id) else fail calls.not_found()).name
  if login.has('@') { none } else { login }
}

export query is_staff(user: User) -> Bool { user.role >= Role.staff.rank() }
export query is_admin(user: User) -> Bool { user.role >= Role.admin.rank() }

// The page calls this twice: the first call mails a code, and the second brings it. Without that, a
// stranger could take someone's address, and be given their records by staff who go by it. The
// function that's passed last runs in the transaction that adds the user. It can refuse them or
// save rows.
export mutation join(
  edit session: Session,
  name: UserName,
  email: Text,
  password: Password,
  code: Text?,
) by anyone {
  safe to repeat

  if not anyone_may_join { fail calls.forbidden("You need an invitation to join.") }
  account_mail.check_can_send()
  backend.sign_up_with_code(edit session, email, password, code, database, (draft, user) => {
    draft.state.names.insert(user.id, name)
  })
}

// The store takes any name, since some people have no email. So whatever else adds an account calls
// one of these two, which keep an address and a sign-in name from passing for each other.
pub fn check_is_address(email: Str) {
  if not logins.is_email(email) { fail error.bad_request("That isn't a valid email address.") }
}

pub fn checked_sign_in_name(typed: Str) -> Text {
  if typed.chars.any(character => character is '@' | '＠' | '﹫') {
    fail calls.invalid("A sign-in name can't have an @ in it.", field: "sign_in_name")
  }

  unicode.trim(typed)
}

// Puts a sign-up's refusal in terms of a sign-in name.
pub fn reworded(refusal: calls.CallError) -> calls.CallError {
  reason = match refusal.code else "" {
    "taken" => "Someone already has that sign-in name. Choose another."
    "bad-name" => "Choose a short sign-in name, such as your first name and a number."
    else => return refusal
  }

  calls.invalid(reason, field: "sign_in_name")
}

// `email` may be a sign-in name.
export mutation sign_in(edit session: Session, email: Text, password: Password) by anyone {
  safe to repeat

  backend.sign_in(edit session, unicode.trim(email), password, database)
}

export mutation change_password(
  edit session: Session,
  user: User,
  old_password: Password,
  new_password: Password,
) {
  backend.change_password(edit session, user, old_password, new_password, database, (_, _) => {})
}
