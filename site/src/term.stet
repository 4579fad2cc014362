// Says when an open proposal's term ends.
import locale

// One that's still open after its term has a comment period running.
pub view Term(ends_at: Moment) {
  var has_ended = ends_at <= Clock.now()

  // Nothing is saved at that moment, so the server sends no change.
  task watch {
    while Clock.now() < ends_at { await sleep(min(ends_at - Clock.now(), 1h)) }
    @has_ended = true
  }

  if @has_ended {
    <p class="term alert warning">
      "Its term ended on {locale.date_time(ends_at)}. Stopping the comment period will lapse it."
    </p>
  } else {
    <p class="term muted">"Its term ends on {locale.date_time(ends_at)}."</p>
  }
}
