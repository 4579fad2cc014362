// Explains how proposals pass. The chair sets the two time limits here.
import editing { Draft }
import widgets/toasts
import ../../src/account
import ../../src/time_limits { Limits }
import ./layout { Field, Shell }

view ProcessScreen() at "/process" in Shell {
  live me = await Server.account.me()
  live limits = await Server.time_limits.current()

  <title>"How a proposal passes"</title>
  <h1>"How a proposal passes"</h1>
  <div class="with-sidebar">
    <Steps limits={@limits}/>
    if @me.is_chair { <LimitsForm limits={@limits}/> }
  </div>
}

view Steps(limits: Limits) {
  <ol class="steps">
    <Step title="Its roll is fixed when it opens">
      "The roll is every maintainer who joined or took part in the last {limits.window_days} days. "
      "Posting, endorsing, commenting and raising or clearing a concern all count. "
      "If you come back later, you can join the discussion, and you'll be on the next roll."
    </Step>
    <Step title="A majority starts the final comment period">
      "Once more than half of the roll endorses it, everyone has {limits.comment_days.with_noun("day", "days")} to object. "
      "If the majority is lost, the period starts over. "
      "Revising the proposal clears its endorsements."
    </Step>
    <Step title="Any maintainer can block it">
      "A concern resets the comment period, which can't start again while one is live. "
      "Only the concern's author or the chair can clear it, and the chair has to say why."
    </Step>
    <Step title="No employer decides alone">
      "It passes when the period ends, if its endorsers have at least two employers between them, both by its roll and by the chair's records. "
      "If they don't, it waits for a second, and then has a fresh comment period. "
      "Each independent maintainer counts as an employer of their own."
    </Step>
  </ol>
}

view Step(title: Str, children: view()) {
  <li><h2>{title}</h2><p>children()</p></li>
}

view LimitsForm(limits: Limits) {
  var draft = Draft.of(limits)

  <form
    class="card"
    edits={edit @draft}
    key={0}
    on.submit={
      await Server.time_limits.change(form)
      toasts.show("The time limits have been saved.", kind: :success)
    }
  >
    <hgroup>
      <h2>"Time limits"</h2>
      <p>"Proposals that are already open keep the ones that they began with."</p>
    </hgroup>
    <Field label="Activity window, in days" inputmode="numeric" value={edit @draft.window_days}/>
    <Field label="Comment period, in days" inputmode="numeric" value={edit @draft.comment_days}/>
    <footer><button class="primary">"Save"</button></footer>
  </form>
}
