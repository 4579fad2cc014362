// All that has been said and done about a proposal, oldest first and a page at a time.
import icons { Icon }
import locale
import extra/diff_view
import extra/prose_diff { Paragraph, Span }
import ../../src/discussion { Deed, Entry, Thread }
import ../../src/proposal { Wording }
import ./corrections { EarlierWords }
import ./disclosure { Disclosure }
import ./name { Name }
import ./prose { Prose }

pub view Timeline(number: Int, thread: Thread, on.turn: Int, on.correct: Int) {
  if thread.entries.first()?.position != 0 {
    <button on.click={on.turn(thread.pages_back + 1)}>"Earlier entries"</button>
  }
  <Entries number={number} entries={thread.entries} on.correct={on.correct(value)}/>
  if thread.pages_back > 0 {
    <button on.click={on.turn(thread.pages_back - 1)}>"Later entries"</button>
  }
}

view Entries(number: Int, entries: List<Entry>, on.correct: Int) {
  <ol class="timeline">
    for entry in entries {
      <li>
        <span class="marker is-{tone_of(entry.deed)}"><Icon name={icon_for(entry.deed)}/></span>
        <div>
          <p class="line">
            <span class="deed">
              <strong><Name name={entry.who}/></strong>
              if entry.is_former_chair { " " <span class="badge">"former chair"</span> }
              " " <Sentence deed={entry.deed}/>
            </span>
            <span class="muted">{locale.date_time(entry.at)}</span>
            if entry.is_corrected { <span class="badge">"corrected"</span> }
            if entry.may_correct {
              <button class="link end" on.click={on.correct(entry.position)}>"Correct"</button>
            }
          </p>
          <Words deed={entry.deed}/>
          if entry.is_corrected {
            <Disclosure label="Earlier words">
              <EarlierWords number={number} position={entry.position}/>
            </Disclosure>
          }
          if entry.deed is :revised(version) {
            <Disclosure label="What changed in version {version}">
              <Comparison number={number} version={version}/>
            </Disclosure>
          }
        </div>
      </li>
    }
  </ol>
}

view Words(deed: Deed) {
  match deed {
    :commented(text) | :raised_concern(text) | :withdrew(text) => <div class="said">
      <Prose text={text}/>
    </div>
    :cleared_concern(_, text, note) => {
      <p class="muted quoted">"“{text}”"</p>
      if note is some(reason) { <div class="said"><Prose text={reason}/></div> }
    }
    else => {}
  }
}

view Comparison(number: Int, version: Int) {
  live revision = Server.discussion.revision(number, version)

  if @revision is some(revision) {
    <diff_view.Prose before={paragraphs_of(revision.before)} after={paragraphs_of(revision.after)}/>
  }
}

fn paragraphs_of(wording: Wording) -> List<Paragraph> {
  var paragraphs = prose_diff.from_text(wording.body)
  paragraphs.insert(0, Paragraph { kind: :heading(3), spans: [Span { text: wording.title }] })
  paragraphs
}

view Sentence(deed: Deed) {
  match deed {
    :posted => "posted this proposal"
    :revised(_) => "revised it, which cleared any endorsements"
    :withdrew(_) => "withdrew this proposal"
    :endorsed => "endorsed it"
    :took_back => "took back their endorsement"
    :commented(_) => "commented"
    :corrected => "made a correction"
    :raised_concern(_) => "raised a concern"
    :cleared_concern(none, _, _) => "withdrew their concern"
    :cleared_concern(some(whose), _, _) => {
      "cleared " <Name name={whose}/> "'s concern, as chair"
    }
    :reached(:period_started(ends_at)) => {
      "The final comment period began, to end on {locale.moment_date(ends_at)}"
    }
    :reached(:period_stopped) => "The final comment period was reset"
    :reached(:period_ended) => "The final comment period ended, with support from only one employer"
    :reached(:passed) => "The proposal passed"
    :reached(:lapsed) => "The proposal lapsed"
  }
}

fn icon_for(deed: Deed) -> icons.Drawing {
  match deed {
    :posted => icons.git_pull_request
    :revised(_) => icons.pencil
    :withdrew(_) => icons.git_pull_request_closed
    :endorsed => icons.thumbs_up
    :took_back => icons.undo_2
    :commented(_) => icons.message_square
    :corrected => icons.spell_check
    :raised_concern(_) => icons.octagon_alert
    :cleared_concern(_, _, _) => icons.check
    :reached(:period_stopped) => icons.timer_reset
    :reached(:passed) => icons.git_merge
    :reached(:lapsed) => icons.calendar_x
    :reached(_) => icons.hourglass
  }
}

fn tone_of(deed: Deed) -> Literal {
  match deed {
    :raised_concern(_) => "blocking"
    :endorsed | :reached(:passed) => "good"
    :reached(_) => "milestone"
    else => "plain"
  }
}
