// What chairs do to other people's accounts. They can demote or disable each other, but nobody can
// change their own, so a chair is always left.
//
// Nothing here sets a password or an address, since whoever can do that can sign in as anyone, and
// read what's private to them. People choose their own passwords, by a link that's mailed to them.
import server/backend { After, Staff, Tx }
import server/members
import server/password_reset
import ./account { UserName }
import ./account_mail
import ./roles { Role }
import ./state { database, State }

// If the role went to whoever joined first, a stranger could take over a new server. If no chair
// can sign in, a new ADMIN_EMAIL adds another, who can then disable the old ones.
pub fn add_first_chair() {
  members.add_admin_from_env_with(
    "ADMIN_EMAIL",
    "ADMIN_PASSWORD",
    database,
    Role.chair.rank(),
    (draft, chair) => { draft.state.name_new_account(chair.id, "Chair") },
  )
}

pub data Person {
  key id: Text,
  name: Text,
  email: Text,
  role: Role,
  is_invited: Bool,
  is_disabled: Bool,
  may_change: Bool,
  may_admit: Bool,
}

export query list(chair: Staff) -> List<Person> {
  db = database.state()
  database.members().list().items.map(member => Person {
    id: member.id,
    name: db.name_for_chair(chair, member.id),
    email: member.name,
    role: roles.with_rank(member.role),
    is_invited: member.invited,
    is_disabled: member.disabled,
    may_change: member.id != chair.id,
    may_admit: not member.disabled and not db.has_admitted(chair, member.id),
  })
}

// Adds a member, and mails them a link. Until they've used it, inviting them again sends a new one.
// Checking the mail settings needs a port, which a transaction can't use. So this returns `After`,
// and Invitation's `save` is the transaction.
export mutation invite(_: Staff, name: UserName, email: Text, role: Role) -> After<Invitation, ()> {
  account_mail.check_can_send()
  After(Invitation { name, email, role })
}

data Invitation { name: UserName, email: Text, role: Role }

Invitation is backend.Change {
  fn save(self, chair: Staff, edit db: State, edit tx: Tx) {
    member = password_reset.invite(edit tx, @email, members.as_staff(chair), database)
    db.check_name_for_role(tx, member.id, @name, @role)
    members.set_role(edit tx, member.id, @role.rank(), members.as_staff(chair), database)
    db.note_role(tx, member.id)
    db.set_name(tx, member.id, @name)
  }
}

// Removes someone who hasn't accepted, which ends their link and frees their address.
export mutation withdraw(chair: Staff, edit db: State, edit tx: Tx, id: Text) {
  members.withdraw_invitation(edit tx, id, members.as_staff(chair), database)
  db.forget_invitee(id)
}

export mutation set_role(chair: Staff, edit db: State, edit tx: Tx, id: Text, role: Role) {
  db.check_name_for_role(tx, id, db.name_for_chair(chair, id), role)
  members.set_role(edit tx, id, role.rank(), members.as_staff(chair), database)
  db.note_role(tx, id)
}

// For someone who has left. They're signed out and can't sign in, and their rows stay.
export mutation set_disabled(
  chair: Staff,
  edit db: State,
  edit tx: Tx,
  id: Text,
  is_disabled: Bool,
) {
  // Nobody is shut out or let back in unseen. main.stet claims that no other code does either.
  claim if succeeds {
    db.logs_access(old db, tx, id, (old tx).members.get(id)?.disabled)
  }

  was_disabled = tx.members.get(id)?.disabled
  if is_disabled {
    members.disable(edit tx, id, members.as_staff(chair), database)
  } else {
    members.enable(edit tx, id, members.as_staff(chair), database)
  }

  if tx.members.get(id)?.disabled != was_disabled { db.record_disabling_or_enabling(edit tx, id) }
}
