// The concerns that are blocking a proposal, and the form that clears one.
import locale
import widgets/dialog
import widgets/relative_time { RelativeTime }
import ../../src/discussion { LiveConcern }
import ../../src/taking_part
import ./name { Name }
import ./prose { Prose }

pub view LiveConcerns(number: Int, concerns: List<LiveConcern>, has_lapsed: Bool) {
  <div class="stack" id="concerns">
    <h2>
      if has_lapsed {
        "Lapsed with {concerns.size.with_noun("live concern", "live concerns")}"
      } else {
        "Blocked by {concerns.size.with_noun("concern", "concerns")}"
      }
    </h2>
    for concern in concerns {
      <ConcernCard number={number} concern={concern} has_lapsed={has_lapsed}/>
    }
  </div>
}

view ConcernCard(number: Int, concern: LiveConcern, has_lapsed: Bool) {
  var is_clearing = false

  <article class="concern">
    <div class="row">
      <strong><Name name={concern.author}/></strong>
      if concern.is_carried {
        <span class="muted">{locale.moment_date(concern.raised_at)}</span>
        <span class="badge">"Carried over"</span>
      } else {
        <RelativeTime class="muted" at={concern.raised_at} is_past={true}/>
      }
      if concern.may_clear {
        <button class="small end" on.click={@is_clearing = true}>
          if concern.is_mine { "Withdraw my concern…" } else { "Clear as chair…" }
        </button>
      } else if not has_lapsed {
        <small class="muted end">"Only they or the chair can clear this."</small>
      }
    </div>
    <Prose text={concern.text}/>
  </article>
  if @is_clearing {
    <ClearDialog number={number} concern={concern} on.close={@is_clearing = false}/>
  }
}

view ClearDialog(number: Int, concern: LiveConcern, on.close) {
  <dialog.Dialog aria-label="Clear a concern" on.close={on.close()}>
    <form
      key={concern.position}
      on.submit={
        await Server.taking_part.clear_concern(number, concern.position, form)
        on.close()
      }
    >
      <h2>
        if concern.is_mine {
          "Withdraw your concern"
        } else {
          "Clear " <Name name={concern.author}/> "'s concern"
        }
      </h2>
      <div>
        <label>
          if concern.is_mine {
            "What settled it? (optional)"
          } else {
            "Your reason, for the record"
          }
          <textarea name="note" required={not concern.is_mine} autofocus></textarea>
        </label>
      </div>
      <footer>
        <button type="button" on.click={on.close()}>"Cancel"</button>
        <button class="primary">
          if concern.is_mine { "Withdraw concern" } else { "Clear concern" }
        </button>
      </footer>
    </form>
  </dialog.Dialog>
}
