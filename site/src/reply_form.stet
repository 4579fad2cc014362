// One box for both a comment and a concern. The button that's pressed says which it is.
import drafts
import editing { Draft }
import icons { Icon }
import ../../src/proposal { Remark }
import ../../src/taking_part

pub view ReplyForm(number: Int, may_raise_concern: Bool, on.sent) {
  var draft = Draft<Remark>.blank()
  var is_concern = false

  <form
    edits={edit @draft}
    key={number}
    on.submit={
      if @is_concern {
        await Server.taking_part.raise_concern(number, form)
      } else {
        await Server.taking_part.comment(number, form)
      }
      form.reset()
      on.sent()
    }
  >
    <div>
      <textarea
        aria-label="Your reply"
        placeholder="Add to the discussion"
        value={edit @draft}
        required
      ></textarea>
    </div>
    <drafts.Autosave name="reply"/>
    <footer>
      <button on.click={@is_concern = false}><Icon name={icons.message_square}/>"Comment"</button>
      if may_raise_concern {
        <button class="blocking" on.click={@is_concern = true}>
          <Icon name={icons.octagon_alert}/>"Raise as a blocking concern"
        </button>
      }
    </footer>
  </form>
}
