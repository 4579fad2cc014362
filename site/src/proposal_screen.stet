// One proposal, in full.
import locale
import ../../src/proposals { Details, Summary }
import ./layout { Shell }
import ./needs { StageBadge }
import ./requirements { Requirements }
import ./roll_views { RollList }
import ./voting { VoteButton }

view ProposalScreen(number: Int) at "/proposals/{number}" in Shell {
  live details = await Server.proposals.one(number)
  live summary = @details.summary

  <title>"#{number} {@summary.title}"</title>
  <header class="proposal-heading">
    <hgroup>
      <h1>"{@summary.title} " <span class="muted">"#{number}"</span></h1>
      <p>
        <StageBadge stage={@summary.progress.stage}/>
        " Posted by {@summary.author} on {locale.moment_date(@summary.opened_at)}"
      </p>
    </hgroup>
  </header>
  <div class="with-sidebar proposal">
    <div class="wording">{@details.wording.body}</div>
    <aside class="stack">
      <Standing details={@details}/>
      <VotingRoll summary={@summary} window_days={@details.window_days}/>
    </aside>
  </div>
}

view Standing(details: Details) {
  live summary = details.summary

  <div class="card stack">
    match @summary.outcome {
      :open => <h2>"What it needs"</h2>
      :passed(at) => <h2>"Passed on {locale.moment_date(at)}"</h2>
      :withdrawn(at) => <h2>"Withdrawn on {locale.moment_date(at)}"</h2>
    }
    if @summary.outcome is not :withdrawn(_) {
      <Requirements progress={@summary.progress} roll={@summary.roll}/>
    }
    if @summary.outcome is :open {
      if details.supporters_are_now_colleagues {
        <p class="alert warning">
          "Its endorsers now all work for one employer. The roll still counts the ones that they had when it opened, so raise a concern if that isn't enough."
        </p>
      }
      <VoteButton ballot={details.ballot} my_vote={@summary.my_vote}/>
    }
  </div>
}

view VotingRoll(summary: Summary, window_days: Int) {
  <div class="card stack">
    <hgroup>
      <h2>"Voting roll"</h2>
      <p>
        "Fixed on {locale.moment_date(summary.opened_at)}, from those who were active in the {window_days} days before."
      </p>
    </hgroup>
    <RollList roll={summary.roll}/>
  </div>
}
