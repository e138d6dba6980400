// What the buyer does to other people's accounts. Buyers can demote or disable each other, but not
// themselves, so one is always left. `Staff` is Stet's name for whoever manages accounts, and here
// it lets in only a buyer.
//
// Nothing here sets a password or an address, since whoever can do that can sign in as anyone, and
// read what's private to them. People choose their own passwords, by a link that's mailed to them.
import server/backend { After, Staff, Tx }
import server/members
import server/password_reset
import ./account
import ./account { UserName }
import ./account_mail
import ./roles
import ./roles { Role }
import ./state { database, State }

// If the role went to whoever joined first, a stranger could take over a new server. If no buyer
// can sign in, a new ADMIN_EMAIL adds another, who can then disable the old ones.
pub fn add_first_buyer() {
  members.add_admin_from_env_with(
    "ADMIN_EMAIL",
    "ADMIN_PASSWORD",
    database,
    Role.buyer.rank(),
    (draft, buyer) => { draft.state.names.insert(buyer.id, "Buyer") },
  )
}

pub data Person {
  key id: Text,
  name: Text,
  email: Text,
  role: Role,
  is_invited: Bool,
  is_disabled: Bool,
  may_change: Bool,
}

export query list(staff: Staff) -> List<Person> {
  database.members().list().items.map(member => Person {
    id: member.id,
    name: account.name_of(database.state(), member.id),
    email: member.name,
    role: roles.with_rank(member.role),
    is_invited: member.invited,
    is_disabled: member.disabled,
    may_change: member.id != staff.id,
  })
}

// Adds a member, and mails them a link. Until they've used it, inviting them again sends a new one.
// Checking the mail settings needs a port, which a transaction can't use. So this returns `After`,
// and Invitation's `save` is the transaction.
export mutation invite(_: Staff, name: UserName, email: Text, role: Role) -> After<Invitation, ()> {
  account_mail.check_can_send()
  After(Invitation { name, email, role })
}

data Invitation { name: UserName, email: Text, role: Role }

Invitation is backend.Change {
  fn save(self, staff: Staff, edit db: State, edit tx: Tx) {
    member = password_reset.invite(edit tx, @email, members.as_staff(staff), database)
    members.set_role(edit tx, member.id, @role.rank(), members.as_staff(staff), database)
    db.names.put(member.id, @name)
  }
}

// Removes someone who hasn't accepted, which ends their link and frees their address.
export mutation withdraw(staff: Staff, edit db: State, edit tx: Tx, id: Text) {
  members.withdraw_invitation(edit tx, id, members.as_staff(staff), database)
  db.names.remove(id)
}

// This and `set_disabled` return the addresses whose invitations the change withdrew.
export mutation set_role(
  staff: Staff,
  edit db: State,
  edit tx: Tx,
  id: Text,
  role: Role,
) -> List<Text> {
  is_removal = role is not :buyer and is_joined_buyer(tx, id)
  members.set_role(edit tx, id, role.rank(), members.as_staff(staff), database)
  if is_removal { withdraw_invited_buyers(staff, edit db, edit tx) } else { [] }
}

// For someone who has left. They're signed out and can't sign in, and their rows stay.
export mutation set_disabled(
  staff: Staff,
  edit db: State,
  edit tx: Tx,
  id: Text,
  is_disabled: Bool,
) -> List<Text> {
  if not is_disabled {
    members.enable(edit tx, id, members.as_staff(staff), database)
    return []
  }

  // A second Disable, as from an outdated screen, spares the invitations that were sent since.
  is_removal = is_joined_buyer(tx, id) and tx.members.get(id)?.disabled == false
  members.disable(edit tx, id, members.as_staff(staff), database)
  if is_removal { withdraw_invited_buyers(staff, edit db, edit tx) } else { [] }
}

fn is_joined_buyer(tx: Tx, id: Str) -> Bool {
  tx.members.get(id) is some(member) and roles.is_buyer(member.role) and not member.invited
}

// A buyer who is removed could come back by any of these, since they may have sent it, or raised
// its role, to an address of their own. A disabled one goes too, as it could be enabled later.
fn withdraw_invited_buyers(staff: Staff, edit db: State, edit tx: Tx) -> List<Text> {
  waiting = tx.members.list().items.filter(member => member.invited and roles.is_buyer(member.role))
  for member in waiting { withdraw(staff, edit db, edit tx, member.id) }
  waiting.map(member => member.name)
}
