// The first screen: every open proposal, with what it still needs.
import icons { Icon }
import widgets/relative_time { RelativeTime }
import widgets/tabs
import ../../src/account
import ../../src/people
import ../../src/proposals { Summary }
import ../../src/rolls { ShownRoll }
import ../../src/roster
import ./layout { Shell }
import ./name { Name }
import ./needs { NeedsInBrief, StageBadge }
import ./roll_views { RollList, SeatMeter }
import ./term { Term }

table Filter | label: Str      | if_empty: Str {
  open       | "Open"          | "No proposals are open."
  mine       | "For you"       | "Nothing is waiting for your endorsement."
  closing    | "Final comment" | "Nothing is in its final comment period."
  blocked    | "Blocked"       | "Nothing is blocked."
}

fn Filter.keeps(self, summary: Summary) -> Bool {
  progress = summary.progress
  match self {
    :open => true
    :mine => summary.would_gain_from_me
    :closing => progress.period is :running(_)
    :blocked => progress.live_concerns > 0
  }
}

view BoardScreen(edit show: Filter = :open) at "/" in Shell {
  live me = await Server.account.me()
  live open = await Server.proposals.open()
  live next_roll = await Server.rolls.next(false)
  live shown = @open.filter(summary => @show.keeps(summary))

  <title>"Proposals"</title>
  <header>
    <hgroup>
      <h1>"Proposals"</h1>
      <p>
        "Each needs a majority of its roll, two employers, and a comment period with no concern."
      </p>
    </hgroup>
    if @me.standing is some(:active | :away) {
      <a class="button primary" href="/new"><Icon name={icons.plus}/>"New proposal"</a>
    }
  </header>
  if @me.standing is some(:away) { <WelcomeBack/> }
  if @me.is_chair { <NewcomerNotice/> }
  <div class="with-sidebar">
    <div class="stack">
      <tabs.Tabs
        id="filters"
        aria-label="Which proposals"
        items={Filter.all}
        selected={@show}
        on.select={@show = value}
      >
        view label(filter) {
          "{filter.label} "
          <span class="count">"{@open.count(summary => filter.keeps(summary))}"</span>
        }
      </tabs.Tabs>
      <tabs.Panel id="filters" class="stack">
        for summary in @shown { <ProposalCard summary={summary}/> }
        if @shown.is_empty() { <p class="empty">{@show.if_empty}</p> }
      </tabs.Panel>
    </div>
    <NextRoll roll={@next_roll}/>
  </div>
}

view WelcomeBack() {
  <div class="alert warning call-to-action">
    <p>
      <strong>"Welcome back. "</strong>
      "You've been away, so new rolls leave you out until you take part again."
    </p>
    <button on.click={await Server.roster.come_back()}>"I'm back"</button>
  </div>
}

view NewcomerNotice() {
  live accounts = Server.people.list()
  live waiting =
    (@accounts else []).count(it => it.may_admit and it.role is :member and not it.is_invited)

  if @waiting > 0 {
    <div class="alert primary call-to-action">
      <p>"{@waiting.with_noun("person is", "people are")} waiting to be admitted."</p>
      <a class="button" href="/maintainers">"See who"</a>
    </div>
  }
}

view ProposalCard(summary: Summary) {
  <article class="card proposal-card" id="proposal-{summary.number}">
    <div class="heading">
      <h2><a href="/proposals/{summary.number}">{summary.title}</a></h2>
      <StageBadge stage={summary.progress.stage}/>
    </div>
    <p class="muted byline">
      "#{summary.number} by " <Name name={summary.author}/> ", "
      <RelativeTime at={summary.opened_at} is_past={true}/>
    </p>
    <div class="tally">
      <SeatMeter roll={summary.roll}/>
      <strong>"{summary.progress.support} of {summary.roll.size}"</strong>
      <span class="my-vote">
        match summary.my_vote {
          :endorsing => <span class="success"><Icon name={icons.check}/>" You endorse this"</span>
          :not_endorsing => <span class="muted">"You haven't endorsed"</span>
          :off_roll => <span class="muted">"You aren't on this roll"</span>
        }
      </span>
    </div>
    <NeedsInBrief progress={summary.progress}/>
    if summary.term_ends_at is some(ends_at) { <Term ends_at={ends_at}/> }
  </article>
}

view NextRoll(roll: ShownRoll) {
  <aside class="card stack">
    <hgroup>
      <h2>"Active today"</h2>
      if roll.size == 0 {
        <p>"Nobody is active. The chair admits maintainers and records their employers."</p>
      } else {
        <p>"A proposal that opened now would need {roll.majority} of these {roll.size}."</p>
      }
    </hgroup>
    if roll.size > 0 { <RollList roll={roll}/> }
    <a href="/maintainers">"All maintainers"</a>
  </aside>
}
