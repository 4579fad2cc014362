// All that a start does to what an earlier release saved. Otherwise a new field takes its default,
// and notices.stet converts its waiting mail as that's read.
part of state

import logging
import server/rules

// The server runs this at every start, before it takes any request.
pub fn upgrade_saved_data() {
  database.change(rules.no_caller(), mark_invitees)
  database.change(rules.no_caller(), note_chairs)
  give_terms()
}

// Earlier releases admitted invitees without marking them.
fn mark_invitees(edit db: State, edit tx: Tx) {
  tx.allow_when_full()
  for id in db.maintainers.all().keys() {
    invariant every other: Text { db.maintainers.has(other) == (old db).maintainers.has(other) }

    if is_invitee(tx, id) and db.maintainers.get(id) is some(saved) and not saved.is_invited {
      db.maintainers.put(id, Maintainer { ..saved, is_invited: true })
    }
  }
}

// Earlier releases had no list of chairs. This also adds ADMIN_EMAIL's chair to it.
fn note_chairs(edit db: State, edit tx: Tx) {
  tx.allow_when_full()
  for id in db.names.all().keys() { db.note_role(tx, id) }
}

// A proposal that the store has no room to save again mustn't keep the server from starting.
fn give_terms() {
  for number in database.change(rules.no_caller(), begin_terms) {
    database.change(rules.no_caller(), (db, tx) => {
      give_term(edit db, edit tx, number)
    }) catch e {
      logging.warn("proposal #{number} has no term yet, so the next start will try again: {e}")
    }
  }
}

// Returns the numbers of the open proposals that an earlier release left without a term.
fn begin_terms(edit db: State, edit tx: Tx) -> List<Int> {
  tx.allow_when_full()
  if db.terms_began_at is none { db.terms_began_at = tx.now }
  db.open_numbers().filter(number => db.proposals.get(number)?.term_ends_at is none)
}

// Each has a change of its own, since together they may be more than one change can save.
fn give_term(edit db: State, edit tx: Tx, number: Int) {
  tx.allow_when_full()
  began_at = db.terms_began_at else panic("begin_terms comes first")
  catch_up(edit db, edit tx, number)
  db.reconsider(edit tx, number)
  saved = db.proposals.get(number) else panic("a proposal is never deleted")
  if saved.outcome is not :open or saved.term_ends_at is not none { return }
  term_ends_at = began_at + saved.policy.term()
  db.proposals.put(number, Proposal { ..saved, term_ends_at })
  db.plan_reminder(number, term_ends_at)
}
