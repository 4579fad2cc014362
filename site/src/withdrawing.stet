// The button with which its author or the chair closes a proposal for good.
import widgets/dialog
import ../../src/taking_part

pub view WithdrawButton(number: Int) {
  var is_asking = false

  <button class="ghost" on.click={@is_asking = true}>"Withdraw…"</button>
  if @is_asking {
    <dialog.Dialog aria-label="Withdraw this proposal?" on.close={@is_asking = false}>
      <form key={number} on.submit={await Server.taking_part.withdraw(number, form)}>
        <hgroup>
          <h2>"Withdraw this proposal?"</h2>
          <p>"It will stay on the record, and can't be reopened."</p>
        </hgroup>
        <div><label>"Reason" <textarea name="reason" required autofocus></textarea></label></div>
        <footer>
          <button type="button" on.click={@is_asking = false}>"Cancel"</button>
          <button class="danger">"Withdraw proposal"</button>
        </footer>
      </form>
    </dialog.Dialog>
  }
}
