// The button with which a maintainer reopens a lapsed proposal, once they've seen its new roll.
import calls
import icons { Icon }
import router
import widgets/dialog
import ../../src/proposals { Reopening }
import ../../src/taking_part
import ./roll_views { RollList }

pub view ReopenButton(reopening: Reopening) {
  var is_asking = false

  <button class="primary" on.click={@is_asking = true}>
    <Icon name={icons.rotate_ccw}/>"Reopen…"
  </button>
  if @is_asking {
    <ReopenDialog reopening={reopening} on.close={@is_asking = false}/>
  }
}

view ReopenDialog(reopening: Reopening, on.close) {
  live decision = calls.deciding_on(reopening)
  live roll = reopening.roll

  <dialog.Dialog aria-label="Reopen this proposal?" on.close={on.close()}>
    <form
      on.submit={
        number = await Server.taking_part.reopen(@decision.seen)
        router.push("/proposals/{number}")
      }
    >
      <hgroup>
        <h2>"Reopen this proposal?"</h2>
        <p>
          "You'll be the author of a new one, with the same words and live concerns, and no endorsements. "
          "It will need {@roll.majority} of these {@roll.size}."
        </p>
      </hgroup>
      if not @roll.has_two_employers {
        <p class="alert warning">
          "This roll doesn't have two employers, so a proposal that's reopened now can't pass."
        </p>
      }
      <RollList roll={@roll}/>
      <footer>
        <button type="button" on.click={on.close()}>"Cancel"</button>
        <button class="primary">"Reopen proposal"</button>
      </footer>
    </form>
  </dialog.Dialog>
}
