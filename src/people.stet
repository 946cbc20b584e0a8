// What commissioners do to other people's accounts. They can demote or disable each other. Nobody
// can change their own, so a commissioner is always left.
//
// Nothing here sets a password or an address, since whoever can do that can sign in as anyone, and
// read what's private to them. People choose their own passwords, by a link that's mailed to them.
import fields
import server/backend { After, Staff, Tx }
import server/members
import server/password_reset
import ./account
import ./account { UserName }
import ./account_mail
import ./roles
import ./roles { Role }
import ./scorers
import ./state { database, State }
import ./teams

// If the role went to whoever joined first, a stranger could take over a new server. If no
// commissioner can sign in, a new ADMIN_EMAIL adds another, who can then disable the old ones.
pub fn add_first_commissioner() {
  members.add_admin_from_env_with(
    "ADMIN_EMAIL",
    "ADMIN_PASSWORD",
    database,
    Role.commissioner.rank(),
    (draft, admin) => { draft.state.names.insert(admin.id, "Commissioner") },
  )
}

pub data Person {
  key id: Text,
  name: Text,
  email: Text,
  role: Role,
  team: Text,  // The name of the one that they score for, or else empty.
  is_invited: Bool,
  is_disabled: Bool,
  may_change: Bool,
}

pub Person is fields.Fields

export query list(staff: Staff) -> List<Person> {
  database.members().list().items.map(member => Person {
    id: member.id,
    name: account.name_of(database.state(), member.id),
    email: member.name,
    role: roles.with_rank(member.role),
    team: teams.scored_by(database.state(), member.id)?.name else "",
    is_invited: member.invited,
    is_disabled: member.disabled,
    may_change: member.id != staff.id,
  })
}

// Adds a member, and mails them a link. Until they've used it, inviting them again sends a new one.
// Checking the mail settings needs a port, which a transaction can't use. So this returns `After`,
// and Invitation's `save` is the transaction.
export mutation invite(
  _: Staff,
  name: UserName,
  email: Text,
  role: Role,
  team_id: Text? = none,
) -> After<Invitation, ()> {
  account_mail.check_can_send()
  After(Invitation { name, email, role, team_id })
}

data Invitation { name: UserName, email: Text, role: Role, team_id: Text? }

Invitation is backend.Change {
  fn save(self, staff: Staff, edit db: State, edit tx: Tx) {
    member = password_reset.invite(edit tx, @email, members.as_staff(staff), database)
    members.set_role(edit tx, member.id, @role.rank(), members.as_staff(staff), database)
    db.names.put(member.id, @name)
    if @team_id is some(team_id) { scorers.add(edit db, team_id, member.id) }
  }
}

// Removes someone who hasn't accepted, which ends their link and frees their address.
export mutation withdraw(staff: Staff, edit db: State, edit tx: Tx, id: Text) {
  members.withdraw_invitation(edit tx, id, members.as_staff(staff), database)
  db.names.remove(id)
  scorers.take_off(edit db, tx, id)
}

// This and `set_disabled` return the ids of those who are no longer invited as commissioners.
// A mutation has to take the State to get the store's Tx, though this one changes only an account.
export mutation set_role(
  staff: Staff,
  edit _db: State,
  edit tx: Tx,
  id: Text,
  role: Role,
) -> List<Text> {
  is_removal = role is :member and removes_commissioner(tx, id, :demoting)
  members.set_role(edit tx, id, role.rank(), members.as_staff(staff), database)
  if is_removal { demote_invited(staff, edit tx) } else { [] }
}

// For someone who has left. They're signed out and can't sign in, and they stop scoring. The books
// that they entered stay.
export mutation set_disabled(
  staff: Staff,
  edit db: State,
  edit tx: Tx,
  id: Text,
  is_disabled: Bool,
) -> List<Text> {
  if not is_disabled {
    members.enable(edit tx, id, members.as_staff(staff), database)
    return []
  }

  is_removal = removes_commissioner(tx, id, :disabling)
  members.disable(edit tx, id, members.as_staff(staff), database)
  scorers.take_off(edit db, tx, id)
  if is_removal { demote_invited(staff, edit tx) } else { [] }
}

type Sanction = demoting | disabling

// Ask this before changing the account. Someone who is only invited has never been able to invite.
fn removes_commissioner(tx: Tx, id: Str, sanction: Sanction) -> Bool {
  member = tx.members.get(id) else return false
  if member.invited or not roles.is_commissioner(member.role) { return false }

  // Disabling someone a second time takes nothing from them. Demoting them while they're disabled
  // does, since they'd otherwise get the role back on being enabled.
  sanction is :demoting or not member.disabled
}

// Any open invitation may be a removed commissioner's way back in, whoever seems to have sent it.
fn demote_invited(staff: Staff, edit tx: Tx) -> List<Text> {
  ids = tx.members.list().items
    .filter(member => member.invited and roles.is_commissioner(member.role))
    .map(member => copy member.id)
  for id in ids {
    members.set_role(edit tx, id, Role.member.rank(), members.as_staff(staff), database)
  }

  ids
}
