// Explains how proposals pass. The chair sets the limits here.
import editing { Draft }
import widgets/toasts
import ../../src/account
import ../../src/allowance
import ../../src/policy { Allowance }
import ../../src/time_limits { Limits }
import ./layout { Field, Shell }

view ProcessScreen() at "/process" in Shell {
  live me = await Server.account.me()
  live limits = await Server.time_limits.current()
  live daily_allowance = await Server.allowance.current()

  <title>"How a proposal passes"</title>
  <h1>"How a proposal passes"</h1>
  <div class="with-sidebar">
    <Steps limits={@limits} daily_allowance={@daily_allowance}/>
    if @me.is_chair {
      <div class="stack">
        <LimitsForm limits={@limits}/>
        <AllowanceForm daily_allowance={@daily_allowance}/>
      </div>
    }
  </div>
}

view Steps(limits: Limits, daily_allowance: Allowance) {
  <ol class="steps">
    <Step title="Its roll is fixed when it opens">
      "The roll is every maintainer who joined or took part in the last {limits.window_days} days. "
      "Posting, reopening, endorsing, commenting, making a correction and raising or clearing a concern all count. "
      "If you come back later, you can join the discussion, and you'll be on the next roll."
    </Step>
    <Step title="A majority starts the final comment period">
      "Once more than half of the roll endorses it, everyone has {limits.comment_days.with_noun("day", "days")} to object. "
      "If the majority is lost, the period starts over. "
      "Revising the proposal clears its endorsements."
    </Step>
    <Step title="Any maintainer can block it">
      "A concern resets the comment period, which can't start again while one is live. "
      "Only the concern's author or the chair can clear it, and the chair has to say why. "
      "A proposal's author is emailed when someone raises one, and whoever raised it is emailed if the chair clears it."
    </Step>
    <Step title="No employer decides alone">
      "It passes when the period ends, if its endorsers have at least two employers between them, both by its roll and by the chair's records. "
      "If they don't, it waits for a second while its term lasts, and then has a fresh comment period. "
      "Each independent maintainer counts as an employer of their own."
    </Step>
    <Step title="It lapses if it stalls">
      "A proposal has a term of {limits.term_days} days from when it opens, which nothing extends. "
      "It lapses when that ends, unless a comment period is running. That period can still finish and pass it, but if it's stopped or runs out short of two employers, the proposal lapses then. "
      "Seven days before the term ends, unless a period is running, a reminder goes to its author, to anyone with a live concern, and to anyone whose endorsement it's waiting for. "
      "A lapse is announced as a pass is. The proposal is then listed under Decisions, and never changes."
    </Step>
    <Step title="Any maintainer can reopen it, once">
      "Reopening a lapsed proposal posts its final words as a new one of yours, with that day's roll and limits, and no endorsements. "
      "Each concern that was live is carried over, even if its author has left, and blocks it until they or the chair clear it. "
      "A proposal that passed or was withdrawn can't be reopened."
    </Step>
    <Step title="You have 24 hours to correct a comment">
      "While a proposal is open, you can correct your own comment, or your note on clearing a concern, for 24 hours after you first wrote it. "
      "It's marked as corrected, and its earlier words can still be read. "
      "A correction counts as taking part and uses one of your allowance. It sends no mail, and leaves the endorsements, the comment period and the term alone. "
      "A concern itself is never reworded."
    </Step>
    <Step title="Everyone has a daily allowance">
      "You can make {daily_allowance.with_commas()} proposals, reopenings, revisions, comments, corrections, concerns, endorsements and renames in all, each day from midnight UTC. "
      "Your first concern on a proposal is taken even if you've used that up."
    </Step>
  </ol>
}

view Step(title: Str, children: view()) {
  <li><h2>{title}</h2><p>children()</p></li>
}

view LimitsForm(limits: Limits) {
  var draft = Draft.of(limits)

  <form
    class="card"
    edits={edit @draft}
    key={0}
    on.submit={
      await Server.time_limits.change(form)
      toasts.show("The time limits have been saved.", kind: :success)
    }
  >
    <hgroup>
      <h2>"Time limits"</h2>
      <p>"Proposals that are already open keep the ones that they began with."</p>
    </hgroup>
    <Field label="Activity window, in days" inputmode="numeric" value={edit @draft.window_days}/>
    <Field label="Comment period, in days" inputmode="numeric" value={edit @draft.comment_days}/>
    <Field label="Term, in days" inputmode="numeric" value={edit @draft.term_days}/>
    <footer><button class="primary">"Save"</button></footer>
  </form>
}

view AllowanceForm(daily_allowance: Allowance) {
  var draft = Draft.of(daily_allowance)

  <form
    class="card"
    edits={edit @draft}
    key={0}
    on.submit={
      await Server.allowance.change(form)
      toasts.show("The allowance has been saved.", kind: :success)
    }
  >
    <hgroup>
      <h2>"Allowance"</h2>
      <p>"A change applies to everyone at once."</p>
    </hgroup>
    <Field label="Daily allowance" inputmode="numeric" value={edit @draft}/>
    <footer><button>"Save allowance"</button></footer>
  </form>
}
