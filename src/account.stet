// Joining, signing in, and a user's own account.
import calls { Edit }
import server/backend { Password, Session, User }
import ../share/actions { Action, Me, UserName }
import ../share/joining { anyone_may_join }
import ../share/names
import ./account_mail
import ./state { database, State }

// Someone's name as it's sent to other people's screens, which can put it in any sentence.
pub fn name_of(db: State, user_id: Str) -> Text { names.isolated(name_as_typed(db, user_id)) }

// This is only for a spreadsheet's cell.
pub fn name_as_typed(db: State, user_id: Str) -> Text { db.names.get(user_id) else "" }

// Names aren't unique, so the id lets a collector's page put an email address with this one.
pub data Friend { id: Text, name: Text }

pub fn friend(db: State, id: Str) -> Friend { Friend { id, name: name_of(db, id) } }

export query me(user: User, db: State) -> Me {
  Me {
    name: db.names.get(user.id) else panic("every account is saved with a name"),
    allowed: Action.all.filter(action => state.is_allowed(user, action)),
  }
}

export mutation rename(user: User, edit db: State, name: Edit<UserName>) -> UserName {
  saved = db.names.get(user.id) else fail calls.not_found()
  new_name = name.over(saved)
  db.names.put(user.id, new_name)
  new_name
}

// The page calls this twice: the first call mails a code, and the second brings it. Without that, a
// stranger could take someone's address, and be let in by a collector who goes by it. The
// function that's passed last runs in the transaction that adds the user. It can refuse them or
// save rows.
export mutation join(
  edit session: Session,
  name: UserName,
  email: Text,
  password: Password,
  code: Text?,
) by anyone {
  safe to repeat

  if not anyone_may_join { fail calls.forbidden("You need an invitation to join.") }
  account_mail.check_can_send()
  backend.sign_up_with_code(edit session, email, password, code, database, (draft, user) => {
    draft.state.names.insert(user.id, name)
  })
}

export mutation sign_in(edit session: Session, email: Text, password: Password) by anyone {
  safe to repeat

  backend.sign_in(edit session, email, password, database)
}

export mutation change_password(
  edit session: Session,
  user: User,
  old_password: Password,
  new_password: Password,
) {
  backend.change_password(edit session, user, old_password, new_password, database, (_, _) => {})
}
