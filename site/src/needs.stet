// Says where a proposal stands, and what it still needs.
import locale
import ../../src/progress { Progress, Stage }

pub table stage_name(stage: Stage) -> Str {
  :gathering      => "Gathering support"
  :blocked        => "Blocked"
  :final_comment  => "Final comment"
  :needs_employer => "Needs a second employer"
  :cannot_pass    => "Can't pass"
  :passed         => "Passed"
  :withdrawn      => "Withdrawn"
  :lapsed         => "Lapsed"
}

pub view StageBadge(stage: Stage) {
  <span
    class="badge stage"
    class.primary={stage is :final_comment}
    class.success={stage is :passed}
    class.warning={stage is :needs_employer | :cannot_pass}
    class.danger={stage is :blocked}
  >
    {stage_name(stage)}
  </span>
}

// Lists only what's missing, for a card.
pub view NeedsInBrief(progress: Progress) {
  <div class="needs">
    <span class="muted">"Still needs"</span>
    <ul>
      if progress.live_concerns > 0 {
        <li class="blocking">
          "{progress.live_concerns.with_noun("concern", "concerns")} to clear"
        </li>
      }
      if progress.endorsements_needed > 0 {
        <li>{progress.endorsements_needed.with_noun("endorsement", "endorsements")}</li>
      }
      if progress.employers == 0 { <li>"two employers"</li> }
      if progress.employers == 1 { <li>"a second employer"</li> }
      match progress.period {
        :stopped => <li>"{progress.comment_days.with_noun("day", "days")} of final comment"</li>
        :running(ends_at) => <li class="ticking">
          "its comment period, which ends on {locale.date_time(ends_at)}"
        </li>
        :complete(_) => <li>"a fresh comment period"</li>
      }
    </ul>
  </div>
}
