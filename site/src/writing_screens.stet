// Writing a proposal, and revising one.
import drafts
import editing { Draft }
import router
import ../../src/proposal { Wording }
import ../../src/proposals
import ../../src/rolls { ShownRoll }
import ../../src/taking_part
import ./layout { Field, Shell }
import ./roll_views { RollList }
import ./term { Term }

view NewProposalScreen() at "/new" in Shell {
  live roll = await Server.rolls.next(true)
  var draft = Draft<Wording>.blank()

  <title>"New proposal"</title>
  <h1>"New proposal"</h1>
  <div class="with-sidebar">
    <form
      edits={edit @draft}
      key={0}
      on.submit={
        number = await Server.taking_part.post(form)
        form.reset()
        router.push("/proposals/{number}")
      }
    >
      <WordingFields wording={edit @draft}/>
      <drafts.Autosave name="proposal"/>
      <footer><button class="primary">"Post proposal"</button></footer>
    </form>
    <RollPreview roll={@roll}/>
  </div>
}

view ReviseScreen(number: Int) at "/proposals/{number}/revise" in Shell {
  live details = await Server.proposals.one(number)
  live support = @details.summary.progress.support
  var draft = Draft.of(@details.wording)

  <title>"Revise #{number}"</title>
  <h1>"Revise proposal #{number}"</h1>
  <div class="with-sidebar">
    <form
      edits={edit @draft}
      key={number}
      on.submit={
        await Server.taking_part.revise(number, form)
        router.push("/proposals/{number}")
      }
    >
      <WordingFields wording={edit @draft}/>
      <drafts.Autosave name="revision"/>
      if @details.summary.outcome is :open and @details.summary.term_ends_at is some(ends_at) {
        <Term ends_at={ends_at}/>
      }
      if @support > 0 {
        <p class="alert warning">
          "This will clear its {@support.with_noun("endorsement", "endorsements")} of the old words. The roll and any concerns stay."
        </p>
      }
      <footer>
        <button
          type="button"
          on.click={
            form.reset()
            router.push("/proposals/{number}")
          }
        >
          "Cancel"
        </button>
        <button class="primary">"Save revision"</button>
      </footer>
    </form>
  </div>
}

view WordingFields(edit wording: Draft<Wording>) {
  <Field label="Title" value={edit @wording.title} required autofocus/>
  <div>
    <label>
      "What do you propose, and why?"
      <textarea
        class="tall"
        value={edit @wording.body}
        required
        aria-describedby="formatting-hint"
      ></textarea>
    </label>
    <small class="muted" id="formatting-hint">
      "You can use ## headings, **bold**, [links](https://…), lists that start with “- ”, `code`, and blocks between lines of ```."
    </small>
  </div>
}

view RollPreview(roll: ShownRoll) {
  <aside class="card stack">
    <hgroup>
      <h2>"Who will vote"</h2>
      <p>"The roll is fixed when you post. You'll need {roll.majority} of these {roll.size}."</p>
    </hgroup>
    if not roll.has_two_employers {
      <p class="alert warning">
        "This roll doesn't have two employers, so a proposal that's posted now can't pass."
      </p>
    }
    <RollList roll={roll}/>
  </aside>
}
