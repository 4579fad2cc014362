// Writing a proposal.
import drafts
import editing { Draft }
import router
import ../../src/proposal { Wording }
import ../../src/rolls { ShownRoll }
import ../../src/taking_part
import ./layout { Field, Shell }
import ./roll_views { RollList }

view NewProposalScreen() at "/new" in Shell {
  live roll = await Server.rolls.next(true)
  var draft = Draft<Wording>.blank()

  <title>"New proposal"</title>
  <h1>"New proposal"</h1>
  <div class="with-sidebar">
    <form
      edits={edit @draft}
      key={0}
      on.submit={
        number = await Server.taking_part.post(form)
        form.reset()
        router.push("/proposals/{number}")
      }
    >
      <WordingFields wording={edit @draft}/>
      <drafts.Autosave name="proposal"/>
      <footer><button class="primary">"Post proposal"</button></footer>
    </form>
    <RollPreview roll={@roll}/>
  </div>
}

view WordingFields(edit wording: Draft<Wording>) {
  <Field label="Title" value={edit @wording.title} required autofocus/>
  <div>
    <label>
      "What do you propose, and why?"
      <textarea class="tall" value={edit @wording.body} required></textarea>
    </label>
  </div>
}

view RollPreview(roll: ShownRoll) {
  <aside class="card stack">
    <hgroup>
      <h2>"Who will vote"</h2>
      <p>"The roll is fixed when you post. You'll need {roll.majority} of these {roll.size}."</p>
    </hgroup>
    if not roll.has_two_employers {
      <p class="alert warning">
        "This roll doesn't have two employers, so a proposal that's posted now can't pass."
      </p>
    }
    <RollList roll={roll}/>
  </aside>
}
