// The four things that a proposal has to have, each with how far it has got.
import icons { Icon }
import locale
import widgets/relative_time { RelativeTime }
import ../../src/progress { Progress }
import ../../src/rolls { ShownRoll }
import ./roll_views { SeatMeter }

type Status = met | missing | under_way | blocking

pub view Requirements(progress: Progress, roll: ShownRoll) {
  <ol class="requirements">
    <Majority progress={progress} roll={roll}/>
    <TwoEmployers employers={progress.employers} is_possible={roll.has_two_employers}/>
    <NoConcern live_concerns={progress.live_concerns}/>
    <FullPeriod progress={progress}/>
  </ol>
}

// The same four, as they stood when a proposal lapsed.
pub view Shortfall(progress: Progress, roll: ShownRoll) {
  live concerns = progress.live_concerns

  <ol class="requirements">
    <Requirement
      title="A majority of the roll"
      status={if progress.endorsements_needed == 0 { :met } else { :missing }}
    >
      <p>"Endorsed by {progress.support} of {roll.size}."</p>
      <SeatMeter roll={roll}/>
    </Requirement>
    <Requirement
      title="Two employers"
      status={if progress.employers >= 2 and progress.period is :stopped { :met } else { :missing }}
    >
      <p>
        "By its roll, it had support from {progress.employers.with_noun("employer", "employers")}."

        // With two by both counts, a period that ran its course would have passed it.
        if progress.employers >= 2 and progress.period is :complete(_) {
          " By the chair's records, it had only one."
        }
      </p>
    </Requirement>
    <Requirement title="No live concern" status={if @concerns == 0 { :met } else { :blocking }}>
      <p>
        if @concerns == 0 {
          "Nobody was blocking it."
        } else {
          <a href="#concerns">
            "{@concerns.with_noun("concern was", "concerns were")} still live."
          </a>
        }
      </p>
    </Requirement>
    <Requirement
      title="{progress.comment_days.with_noun("day", "days")} of final comment"
      status={:missing}
    >
      <p>
        if progress.period is :complete(ended_at) {
          "Ended on {locale.date_time(ended_at)}, short of two employers."
        } else {
          "No period was running."
        }
      </p>
    </Requirement>
  </ol>
}

view Majority(progress: Progress, roll: ShownRoll) {
  live needed = progress.endorsements_needed

  <Requirement title="A majority of the roll" status={if @needed == 0 { :met } else { :missing }}>
    <p>
      "Endorsed by {progress.support} of {roll.size}."
      if @needed > 0 { " It needs {@needed} more." }
    </p>
    <SeatMeter roll={roll}/>
  </Requirement>
}

view TwoEmployers(employers: Int, is_possible: Bool) {
  live status: Status = if employers >= 2 {
    :met
  } else if is_possible {
    :missing
  } else {
    :blocking
  }

  <Requirement title="Two employers" status={@status}>
    <p>
      if not is_possible {
        "Its roll has only one employer. Post it again once someone from another is active."
      } else if employers == 0 {
        "None supports it yet."
      } else if employers == 1 {
        "All its support is from one employer."
      } else {
        "Its support comes from {employers} employers."
      }
    </p>
  </Requirement>
}

view NoConcern(live_concerns: Int) {
  <Requirement title="No live concern" status={if live_concerns == 0 { :met } else { :blocking }}>
    <p>
      if live_concerns == 0 {
        "Nobody is blocking it."
      } else {
        <a href="#concerns">
          "{live_concerns.with_noun("concern has", "concerns have")} to be cleared."
        </a>
      }
    </p>
  </Requirement>
}

view FullPeriod(progress: Progress) {
  live status: Status = match progress.period {
    :stopped => :missing
    :running(_) => :under_way
    :complete(_) => if progress.stage is :passed { :met } else { :missing }
  }

  <Requirement
    title="{progress.comment_days.with_noun("day", "days")} of final comment"
    status={@status}
  >
    <p>
      match progress.period {
        :stopped => "Starts once it has a majority and no concern."
        :running(ends_at) => {
          "Ends " <RelativeTime at={ends_at}/> ", on {locale.date_time(ends_at)}."
        }
        :complete(ended_at) => {
          "Ended on {locale.date_time(ended_at)}."
          if @status is :missing { " A second employer would start it afresh." }
        }
      }
    </p>
  </Requirement>
}

view Requirement(title: Str, status: Status, children: view()) {
  <li class="is-{status.name}">
    match status {
      :met => <Icon name={icons.circle_check}/>
      :missing => <Icon name={icons.circle_dashed}/>
      :under_way => <Icon name={icons.hourglass}/>
      :blocking => <Icon name={icons.octagon_alert}/>
    }
    <div>
      <h3>{title}</h3>
      <span class="sr-only">
        if status is :met { "Met." } else { "Not met." }
      </span>
      children()
    </div>
  </li>
}
