// Proves that a newcomer learns nothing of the project, even from a refusal. Nothing calls this.
// Each proof makes one call on two States that differ in any way at all, and compares the answers.
import calls { CallError, Edit, Seen }
import error
import server/backend { Now, Tx, User }
import ./account
import ./actions { Action }
import ./allowance
import ./change_log
import ./decisions
import ./discussion
import ./proposal { Remark, Wording }
import ./proposals { Ballot, Reopening }
import ./rolls
import ./roster
import ./state { State }
import ./taking_part
import ./time_limits

// Every export about the project that doesn't take `Staff`. Add a case for each new one.
pub type Query =
  | decisions
  | thread(Int, Int)
  | revision(Int, Int)
  | words(Int, Int)
  | earlier_words(Int, Int, Int)
  | open
  | one(Int)
  | next_roll(Bool)
  | roster
  | time_limits
  | allowance
  | log(Int)

pub type Mutation =
  | come_back
  | post(Wording)
  | reopen(Seen<Reopening>)
  | endorse(Seen<Ballot>)
  | take_back(Int)
  | comment(Int, Remark)
  | correct(Int, Int, Edit<Remark>)
  | raise_concern(Int, Remark)
  | clear_concern(Int, Int, Remark?)
  | revise(Int, Edit<Wording>)
  | withdraw(Int, Remark)

type Refusal = by_app(CallError) | by_library(error.Error)

fn refusal_to_read(db: State, user: User, now: Now, asked: Query) -> Refusal? {
  {
    match asked {
      :decisions => _ = decisions.list(user, now, db)
      :thread(number, pages_back) => _ = discussion.thread(user, now, db, number, pages_back)
      :revision(number, version) => _ = discussion.revision(user, db, number, version)
      :words(number, position) => _ = discussion.words(user, db, number, position)
      :earlier_words(number, position, page) =>
        _ = discussion.earlier_words(user, db, number, position, page)
      :open => _ = proposals.open(user, now, db)
      :one(number) => _ = proposals.one(user, now, db, number)
      :next_roll(as_author) => _ = rolls.next(user, now, db, as_author)
      :roster => _ = roster.list(user, now, db)
      :time_limits => _ = time_limits.current(user, db)
      :allowance => _ = allowance.current(user, db)
      :log(number) => _ = change_log.page(user, db, number)
    }
  } catch refusal {
    return match refusal {
      CallError(it) => :by_app(it)
      error.Error(it) => :by_library(it)
    }
  }

  none
}

fn refusal_to_change(edit db: State, edit tx: Tx, user: User, asked: Mutation) -> Refusal? {
  claim tx.user_id == old tx.user_id and tx.role == old tx.role

  {
    match asked {
      :come_back => roster.come_back(edit db, edit tx)
      :post(wording) => _ = taking_part.post(edit db, edit tx, wording)
      :reopen(seen) => _ = taking_part.reopen(user, edit db, edit tx, seen)
      :endorse(seen) => taking_part.endorse(user, edit db, edit tx, seen)
      :take_back(number) => taking_part.take_back(edit db, edit tx, number)
      :comment(number, text) => taking_part.comment(edit db, edit tx, number, text)
      :correct(number, position, change) =>
        _ = taking_part.correct(user, edit db, edit tx, number, position, change)
      :raise_concern(number, text) => taking_part.raise_concern(edit db, edit tx, number, text)
      :clear_concern(number, position, note) =>
        taking_part.clear_concern(edit db, edit tx, number, position, note)
      :revise(number, change) => _ = taking_part.revise(user, edit db, edit tx, number, change)
      :withdraw(number, reason) => taking_part.withdraw(edit db, edit tx, number, reason)
    }
  } catch refusal {
    return match refusal {
      CallError(it) => :by_app(it)
      error.Error(it) => :by_library(it)
    }
  }

  none
}

pub fn newcomer_reads_nothing(
  one: State,
  other: State,
  user: User,
  now: Now,
  asked: Query,
) -> ProofOnly<Bool> fails nothing {
  proved require not one.is_insider(user.id, user.role) and not other.is_insider(user.id, user.role)
  claim result

  first = refusal_to_read(one, user, now, asked)
  second = refusal_to_read(other, user, now, asked)
  proof_only(first is not none and identical(first, second))
}

pub fn newcomer_learns_nothing_by_trying(
  edit one: State,
  edit other: State,
  edit tx: Tx,
  user: User,
  asked: Mutation,
) -> ProofOnly<Bool> fails nothing {
  proved require not one.is_insider(user.id, user.role) and not other.is_insider(user.id, user.role)
  proved require tx.user_id == user.id and tx.role == user.role
  claim result

  first = refusal_to_change(edit one, edit tx, user, asked)
  second = refusal_to_change(edit other, edit tx, user, asked)
  proof_only(first is not none and identical(first, second))
}
