// How an employer is shown, and the fields in which the chair enters one.
import editing { Draft }
import text_search
import widgets/combobox
import ../../src/maintainer { Employer }
import ./name { Name }

pub fn employer_name(employer: Employer) -> Text {
  match employer {
    :company(name) => name
    :independent => "Independent"
  }
}

pub view EmployerTag(employer: Employer, color: Int) {
  <span class="employer color-{color}"><Name name={employer_name(employer)}/></span>
}

// Suggesting the `companies` that are in use keeps one from being entered under two names.
pub view EmployerFields(edit employer: Draft<Employer>, companies: List<Text>) {
  live typed = @employer.company.text()
  live matches = companies.filter(name => text_search.contains(name, @typed))

  <fieldset>
    <legend>"Who pays them?"</legend>
    <label><input type="radio" value="company" checked={edit @employer}/>"An employer"</label>
    <label>
      <input type="radio" value="independent" checked={edit @employer}/>"They're independent"
    </label>
  </fieldset>
  if @employer.company.is_on() {
    <div>
      <combobox.Combobox
        aria-label="Employer's name"
        placeholder="Employer's name"
        autofocus
        form-part={edit @employer.company}
        text={@typed}
        options={@matches}
        on.input={editing.enter(edit @employer.company, value)}
        on.pick={editing.enter(edit @employer.company, value)}
      >
        view row(name) { <Name name={name}/> }
      </combobox.Combobox>
    </div>
  } else if @employer.value() is some(:independent) {
    <p class="muted">"Each independent maintainer counts as an employer of their own."</p>
  }
}
