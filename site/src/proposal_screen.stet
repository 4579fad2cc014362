// One proposal, in full.
import icons { Icon }
import locale
import ../../src/discussion { Thread }
import ../../src/proposal { Outcome }
import ../../src/proposals { Details, Summary }
import ./concerns { LiveConcerns }
import ./corrections { CorrectionDialog }
import ./layout { Shell }
import ./name { Name }
import ./needs { StageBadge }
import ./prose { Prose }
import ./reopening { ReopenButton }
import ./reply_form { ReplyForm }
import ./requirements { Requirements }
import ./roll_views { RollList }
import ./term { Term }
import ./timeline { Timeline }
import ./voting { VoteButton }
import ./withdrawing { WithdrawButton }

view ProposalScreen(number: Int, edit pages_back: Int = 0) at "/proposals/{number}" in Shell {
  live details = await Server.proposals.one(number)
  live thread = await Server.discussion.thread(number, @pages_back)
  live summary = @details.summary

  // An entry's position. New entries can push it to an earlier page, as its own correction's can.
  var correcting: Int? = none

  <title>"#{number} {@summary.title}"</title>
  <header class="proposal-heading">
    <hgroup>
      <h1>"{@summary.title} " <span class="muted">"#{number}"</span></h1>
      <p>
        <StageBadge stage={@summary.progress.stage}/>
        " Posted by " <Name name={@summary.author}/>
        " on {locale.moment_date(@summary.opened_at)}"
        if @details.ballot.version > 1 { " · version {@details.ballot.version}" }
        if @details.reopened_from is some(lapsed) {
          " · " <a href="/proposals/{lapsed}">"Reopened from #{lapsed}"</a>
        }
      </p>
    </hgroup>
    if @details.may_withdraw { <WithdrawButton number={number}/> }
    if @details.may_revise {
      <a class="button" href="/proposals/{number}/revise"><Icon name={icons.pencil}/>"Revise"</a>
    }
  </header>
  <div class="with-sidebar proposal">
    <div class="wording"><Prose text={@details.wording.body}/></div>
    <aside class="stack">
      <OutcomeCard details={@details}/>
      <VotingRoll summary={@summary} window_days={@details.window_days}/>
    </aside>
    <Discussion
      number={number}
      thread={@thread}
      outcome={@summary.outcome}
      on.turn={@pages_back = value}
      on.correct={@correcting = value}
    />
  </div>
  if @correcting is some(position) {
    <CorrectionDialog
      number={number}
      position={position}
      on.saved={
        @correcting = none
        is_shown = @thread.entries.any(it => it.position == position)
        if not is_shown { @pages_back = @thread.pages_back + 1 }
      }
      on.close={@correcting = none}
    />
  }
}

view Discussion(number: Int, thread: Thread, outcome: Outcome, on.turn: Int, on.correct: Int) {
  <div class="stack discussion" tabindex="-1">
    if outcome is :open | :lapsed(_) and not thread.concerns.is_empty() {
      <LiveConcerns number={number} concerns={thread.concerns} has_lapsed={outcome is :lapsed(_)}/>
    }
    <h2>"Discussion"</h2>
    <Timeline
      number={number}
      thread={thread}
      on.turn={on.turn(value)}
      on.correct={on.correct(value)}
    />
    if thread.may_comment {
      <ReplyForm number={number} may_raise_concern={thread.may_raise_concern} on.sent={on.turn(0)}/>
    }
  </div>
}

// What a proposal still needs, or how it ended.
view OutcomeCard(details: Details) {
  live summary = details.summary

  <div class="card stack">
    match @summary.outcome {
      :open => <h2>"What it needs"</h2>
      :passed(at) => <h2>"Passed on {locale.moment_date(at)}"</h2>
      :withdrawn(at) => <h2>"Withdrawn on {locale.moment_date(at)}"</h2>
      :lapsed(at) => <h2>"Lapsed on {locale.moment_date(at)}"</h2>
    }
    if @summary.outcome is not :withdrawn(_) {
      <Requirements progress={@summary.progress} roll={@summary.roll}/>
    }
    if @summary.outcome is :open {
      if not details.movers.is_empty() {
        <Movers details={details}/>
      }
      if @summary.term_ends_at is some(ends_at) { <Term ends_at={ends_at}/> }
      <VoteButton ballot={details.ballot} my_vote={@summary.my_vote}/>
    }
    if details.reopening is some(reopening) { <ReopenButton reopening={reopening}/> }
    if details.reopened_as is some(successor) {
      <a class="button" href="/proposals/{successor}">"Reopened as #{successor}"</a>
    }
  </div>
}

view Movers(details: Details) {
  <div class="alert" class.warning={details.supporters_are_now_colleagues}>
    <p>
      if details.supporters_are_now_colleagues { "Its endorsers now all work for one employer. " }
      for mover in details.movers {
        <Name name={mover.name}/>
        match mover.employer {
          :company(name) => { " now works for " <Name name={name}/> ". " }
          :independent => " is now independent. "
        }
      }
      "It needs two employers both by its roll and by today's records."
    </p>
  </div>
}

view VotingRoll(summary: Summary, window_days: Int) {
  <div class="card stack">
    <hgroup>
      <h2>"Voting roll"</h2>
      <p>
        "Fixed on {locale.moment_date(summary.opened_at)}, from those who were active in the {window_days} days before."
      </p>
    </hgroup>
    <RollList roll={summary.roll}/>
  </div>
}
