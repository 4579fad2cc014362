// What the server saves. The tables are private to this module, so all other code goes through its
// parts.
part access                // who may see and do what
part account_changes       // changes to names and roles
part roster_changes        // changes to maintainers
part limit_changes         // changes to the limits
part proposal_changes      // changes to proposals
part history_table_steps   // for the proofs of those
part log_writing           // the log's entries
part mailing               // who hears of what
part spending              // the daily allowance
part upgrade               // what a start does to old data
part rules                 // what has to be true of every change
part roster_rules          // what those rules ask of accounts and the roster
part proposal_table_rules  // of proposals
part history_table_rules   // of histories
part allowance_rules       // of the allowance
part log_rules             // and of the log

import calls { Edit }
import time
import unicode
import server/backend { Staff, User }
import server/members
import server/saved_state { Tx }
import server/store
import ../share/names { plain }
import ./actions { Action, Actor, Cost }
import ./history { Event }
import ./history_rules
import ./log_entry { Change, Limit, LogEntry, Named }
import ./maintainer { Employer, Maintainer, Records, Standing, bloc_of }
import ./name_comparison { comparison_key }
import ./news { Letter, News, Outbox }
import ./notices { Notice, NoticeKind, Notices }
import ./policy { Allowance, Policy, Usage, usual_policy }
import ./progress
import ./proposal { Concern, Proposal, Remark, Wording }
import ./proposal_rules
import ./roles { Role }

// A form shows the message that follows each `where`.
pub type UserName = Text
  where not it.is_blank() and it.char_count() <= 100, "Enter a name of up to 100 characters."

pub type State {
  pub readonly policy: Policy = usual_policy,
  pub readonly daily_allowance: Allowance = 100,
  terms_began_at: Moment? = none,  // when a release that has terms first started
  names: store.Table<Text, UserName> = store.Table(),  // by account id
  wants_mail: store.Table<Text, Bool> = store.Table(),  // by account id
  usage: store.Table<Text, Usage> = store.Table(),  // by account id
  maintainers: store.Table<Text, Maintainer> = store.Table(),  // by account id

  // By account id. This copies their accounts' role, which a query can't read.
  chairs: store.Table<Text, ()> = store.Table(),

  // By number, from 1.
  proposals: store.Table<Int, Proposal, store.InMemory, ProposalIndexes> = store.Table(),

  // When each proposal's reminder is due, by its number, until then.
  reminders: store.Table<Int, Moment, store.InMemory, ReminderIndexes> = store.Table(),

  // By the proposal's number, and then in order from 0.
  events: store.Table<(Int, Int), Event, store.InMemory, EventIndexes> = store.Table(),
  log: store.Table<Int, LogEntry> = store.Table(),  // in order from 0
}

pub State is store.Tables

pub data ProposalIndexes {
  open_since: store.Index<Moment>,
  deadlines: store.Due,
  reopens: store.Index<Int>,
}

pub ProposalIndexes is store.Indexes<Int, Proposal> {
  fn add_keys(edit self, _number: Int, saved: Proposal) {
    if saved.reopened_from is some(lapsed) { @reopens.add_unique(lapsed) }
    if saved.outcome is not :open { return }
    @open_since.add(saved.opened_at)
    @deadlines.add(saved.deadline())
  }
}

pub data ReminderIndexes { due: store.Due }

pub ReminderIndexes is store.Indexes<Int, Moment> {
  fn add_keys(edit self, _number: Int, due_at: Moment) { @due.add(due_at) }
}

pub data EventIndexes { corrects: store.Index<(Int, Int)> }

pub EventIndexes is store.Indexes<(Int, Int), Event> {
  fn add_keys(edit self, key: (Int, Int), event: Event) {
    if event.what is :acted(_, :correct(position, _)) { @corrects.add((key.0, position)) }
  }
}

pub const database = saved_state.Database<State>.new()

// Users sign in with an email address that they've shown is theirs. Their session is in a cookie.
pub const store_options: saved_state.Options = saved_state.Options {
  members: members.Options {
    token_transport: :cookie,
    names: :confirmed_emails,
    top_role: Role.chair.rank(),  // so that a chair who leaves can be removed by another
  },
}
