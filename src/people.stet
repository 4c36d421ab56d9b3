// What administrators do to other people's accounts. They can demote or disable each other, but
// nobody can change their own account, so an administrator is always left.
//
// Nothing here sets a password or an address, since whoever can do that can sign in as anyone, and
// read what's private to them. People choose their own passwords, by a link that's mailed to them.
import calls { Edit }
import email { Email }
import fields
import server/backend { After, Staff, Tx }
import server/members
import server/password_reset
import ./account
import ./account_mail
import ./roles
import ./roles { Role }
import ./roll
import ./state { database, State, UserName }
import ./teams

// If the role went to whoever joined first, a stranger could take over a new server. If no admin
// can sign in, a new ADMIN_EMAIL adds another, who can then disable the old ones.
pub fn add_first_admin() {
  members.add_admin_from_env_with(
    "ADMIN_EMAIL",
    "ADMIN_PASSWORD",
    database,
    Role.admin.rank(),
    (draft, admin) => { draft.state.names.insert(admin.id, "Admin") },
  )
}

pub data Person {
  key id: Text,
  name: UserName,
  email: Text,
  role: Role,
  team: Text?,
  is_invited: Bool,
  is_disabled: Bool,
  may_change: Bool,
}

pub Person is fields.Fields

export query list(staff: Staff) -> List<Person> {
  everyone(database.state(), database.members().list().items, staff.id)
}

pub fn everyone(db: State, accounts: [members.Member], caller_id: Str) -> List<Person> {
  accounts.map(member => Person {
    id: member.id,
    name: account.name_of(db, member.id),
    email: member.name,
    role: roles.with_rank(member.role),
    team: db.placements.get(member.id),
    is_invited: member.invited,
    is_disabled: member.disabled,
    may_change: member.id != caller_id,
  })
}

pub data Invitee { name: UserName, email: Text, is_admin: Bool = false }

// Adds employees, and mails each a link. Until they've used it, inviting them again sends a new
// one. If any of them is refused, nobody is invited. Checking the mail settings needs a port, which
// a transaction can't use. So this returns `After`, and the `save` below is the transaction.
export mutation invite(_: Staff, invitees: List<Invitee>, team: Text?) -> After<Invitations, ()> {
  account_mail.check_can_send()
  After(Invitations { invitees, team })
}

data Invitations { invitees: List<Invitee>, team: Text? }

Invitations is backend.Change {
  fn save(self, staff: Staff, edit db: State, edit tx: Tx) {
    var invited = Set<Text>()  // by account, since an address has several spellings
    for invitee in @invitees {
      check_can_invite(tx, invitee.email)
      member = password_reset.invite(edit tx, invitee.email, members.as_staff(staff), database)
      if not invited.add(member.id) { fail calls.invalid("{invitee.email} is in the list twice.") }
      if invitee.is_admin {
        members.set_role(edit tx, member.id, Role.admin.rank(), members.as_staff(staff), database)
      }

      db.names.put(member.id, invitee.name)
      if @team is some(team) { teams.put_in_team(edit db, tx, member.id, team) }
    }
  }
}

// The library would refuse these too, but wouldn't say which of a list was at fault.
fn check_can_invite(tx: Tx, address: Str) {
  if Email.read(address) is none { fail calls.invalid("{address} isn't an email address.") }
  if tx.members.by_name(address) is some(member) and (member.disabled or not member.invited) {
    fail calls.invalid("{address} already has an account.")
  }
}

export mutation rename(_: Staff, edit db: State, id: Text, name: Edit<UserName>) -> UserName {
  new_name = name.over(db.names.get(id) else fail calls.not_found("That account has been deleted."))
  db.names.put(id, new_name)
  new_name
}

// Removes someone who hasn't accepted, which ends their link and frees their address.
export mutation withdraw(staff: Staff, edit db: State, edit tx: Tx, id: Text) {
  members.withdraw_invitation(edit tx, id, members.as_staff(staff), database)
  db.names.remove(id)
  roll.stop_asking(edit db, id)
  teams.take_off_chart(edit db, id)
}

export mutation set_role(staff: Staff, edit _db: State, edit tx: Tx, id: Text, role: Role) {
  members.set_role(edit tx, id, role.rank(), members.as_staff(staff), database)
}

// For someone who has left. They're signed out and can't sign in, and they leave the chart.
export mutation set_disabled(
  staff: Staff,
  edit db: State,
  edit tx: Tx,
  id: Text,
  is_disabled: Bool,
) {
  if is_disabled {
    members.disable(edit tx, id, members.as_staff(staff), database)
    teams.take_off_chart(edit db, id)
  } else {
    members.enable(edit tx, id, members.as_staff(staff), database)
  }
}
