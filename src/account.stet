// Joining, signing in, and a user's own account.
import server/backend { Password, Session, User }
import ../share/words { Name }
import ./access
import ./account_mail
import ./spelling { address_key }
import ./state { database, Person, State }

export query my_name(user: User, db: State) -> Text { access.name_of(db, user.id) }

// The page calls this twice: the first call mails a code, and the second brings it. Without that, a
// stranger could take someone's address, and accept an invitation that was meant for them. The
// function that's passed last runs in the transaction that adds the user.
export mutation join(
  edit session: Session,
  name: Name,
  email: Text,
  password: Password,
  code: Text?,
) by anyone {
  safe to repeat

  account_mail.check_can_send()
  backend.sign_up_with_code(edit session, email, password, code, database, (draft, user) => {
    address = address_key(email) else panic("their code was mailed to this address")
    draft.state.people.insert(user.id, Person { name, email: address })
  })
}

export mutation sign_in(edit session: Session, email: Text, password: Password) by anyone {
  safe to repeat

  backend.sign_in(edit session, email, password, database)
}

export mutation change_password(
  edit session: Session,
  user: User,
  old_password: Password,
  new_password: Password,
) {
  backend.change_password(edit session, user, old_password, new_password, database, (_, _) => {})
}
