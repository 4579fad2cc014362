// The log of changes to the maintainers, their names and the limits.
import locale
import extra/data_table/pagination { Pagination }
import ../../src/change_log
import ../../src/log_entry { Change }
import ./employers { employer_name }
import ./layout { Shell }
import ./name { Name }

view LogScreen(edit page: Int = 1) at "/log" in Shell {
  live shown = await Server.change_log.page(@page)

  <title>"Log"</title>
  <header>
    <hgroup>
      <h1>"Log"</h1>
      <p>"Changes to the maintainers and the limits, with the names that people had then."</p>
    </hgroup>
  </header>
  if @shown.entries.is_empty() {
    <p class="empty">"Nothing has been logged yet."</p>
  } else {
    <ul class="list log">
      for entry in @shown.entries {
        <li>
          <div>
            <span class="change">
              <strong><Name name={entry.who}/></strong> " " <Sentence change={entry.change}/>
            </span>
            <small>{locale.date_time(entry.at)}</small>
          </div>
        </li>
      }
    </ul>
  }
  if @shown.page_count > 1 {
    <Pagination page={@shown.number} page_count={@shown.page_count} on.change={@page = value}/>
  }
}

view Sentence(change: Change) {
  match change {
    :admitted(person, employer) => {
      "admitted " <Name name={person.name}/> " (" <Name name={employer_name(employer)}/> ")"
    }
    :retired(person) => { "retired " <Name name={person.name}/> }
    :reinstated(person) => { "reinstated " <Name name={person.name}/> }
    :disabled(person) => { "disabled " <Name name={person.name}/> "'s account" }
    :enabled(person) => { "enabled " <Name name={person.name}/> "'s account" }
    :moved(person, was, new) => {
      "changed " <Name name={person.name}/> "'s employer from " <Name name={employer_name(was)}/>
      " to " <Name name={employer_name(new)}/>
    }
    :renamed(person, new) => {
      "renamed “" <Name name={person.name}/> "” to “" <Name name={new}/> "”"
    }
    :set_limit(:window_days, was, new) => "changed the activity window from {was} to {new} days"
    :set_limit(:comment_days, was, new) => {
      "changed the comment period from {was} to {new.with_noun("day", "days")}"
    }
    :set_limit(:term_days, was, new) => "changed the term from {was} to {new} days"
    :set_limit(:daily_allowance, was, new) => {
      "changed the daily allowance from {was.with_commas()} to {new.with_commas()}"
    }
  }
}
