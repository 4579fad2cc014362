// The four things that a proposal has to have, each with how far it has got, or had when it lapsed.
import icons { Icon }
import locale
import widgets/relative_time { RelativeTime }
import ../../src/progress { Progress }
import ../../src/rolls { ShownRoll }
import ./roll_views { SeatMeter }

type Status = met | missing | under_way | blocking

pub view Requirements(progress: Progress, roll: ShownRoll) {
  <ol class="requirements">
    <Majority progress={progress} roll={roll}/>
    <TwoEmployers progress={progress} is_possible={roll.has_two_employers}/>
    <NoConcern progress={progress}/>
    <FullPeriod progress={progress}/>
  </ol>
}

view Majority(progress: Progress, roll: ShownRoll) {
  live needed = progress.endorsements_needed

  <Requirement title="A majority of the roll" status={if @needed == 0 { :met } else { :missing }}>
    <p>
      "Endorsed by {progress.support} of {roll.size}."
      if @needed > 0 and progress.stage is not :lapsed { " It needs {@needed} more." }
    </p>
    <SeatMeter roll={roll}/>
  </Requirement>
}

view TwoEmployers(progress: Progress, is_possible: Bool) {
  live employers = progress.employers
  live has_lapsed = progress.stage is :lapsed

  // With two by both counts, a period that ran its course would have passed it.
  live was_short_by_records = @has_lapsed and @employers >= 2 and progress.period is :complete(_)
  live status: Status = if @employers >= 2 and not @was_short_by_records {
    :met
  } else if is_possible or @has_lapsed {
    :missing
  } else {
    :blocking
  }

  <Requirement title="Two employers" status={@status}>
    <p>
      if @has_lapsed {
        "By its roll, it had support from {@employers.with_noun("employer", "employers")}."
        if @was_short_by_records { " By the chair's records, it had only one." }
      } else if not is_possible {
        "Its roll has only one employer. Post it again once someone from another is active."
      } else if @employers == 0 {
        "None supports it yet."
      } else if @employers == 1 {
        "All its support is from one employer."
      } else {
        "Its support comes from {@employers} employers."
      }
    </p>
  </Requirement>
}

view NoConcern(progress: Progress) {
  live count = progress.live_concerns
  live has_lapsed = progress.stage is :lapsed

  <Requirement title="No live concern" status={if @count == 0 { :met } else { :blocking }}>
    <p>
      if @count == 0 {
        if @has_lapsed { "Nobody was blocking it." } else { "Nobody is blocking it." }
      } else {
        <a href="#concerns">
          if @has_lapsed {
            "{@count.with_noun("concern was", "concerns were")} still live."
          } else {
            "{@count.with_noun("concern has", "concerns have")} to be cleared."
          }
        </a>
      }
    </p>
  </Requirement>
}

view FullPeriod(progress: Progress) {
  live status: Status = match progress.period {
    :stopped => :missing
    :running(_) => :under_way
    :complete(_) => if progress.stage is :passed { :met } else { :missing }
  }

  <Requirement
    title="{progress.comment_days.with_noun("day", "days")} of final comment"
    status={@status}
  >
    <p>
      match progress.period {
        :stopped if progress.stage is :lapsed => "No period was running."
        :stopped => "Starts once it has a majority and no concern."
        :running(ends_at) => {
          "Ends " <RelativeTime at={ends_at}/> ", on {locale.date_time(ends_at)}."
        }
        :complete(ended_at) if progress.stage is :lapsed => {
          "Ended on {locale.date_time(ended_at)}, short of two employers."
        }
        :complete(ended_at) => {
          "Ended on {locale.date_time(ended_at)}."
          if @status is :missing { " A second employer would start it afresh." }
        }
      }
    </p>
  </Requirement>
}

view Requirement(title: Str, status: Status, children: view()) {
  <li class="is-{status.name}">
    match status {
      :met => <Icon name={icons.circle_check}/>
      :missing => <Icon name={icons.circle_dashed}/>
      :under_way => <Icon name={icons.hourglass}/>
      :blocking => <Icon name={icons.octagon_alert}/>
    }
    <div>
      <h3>{title}</h3>
      <span class="sr-only">
        if status is :met { "Met." } else { "Not met." }
      </span>
      children()
    </div>
  </li>
}
