// The chair's two forms for an employer: one admits a newcomer, and one records a change of job.
import editing { Draft }
import widgets/dialog
import ../../src/maintainer { Employer }
import ../../src/people { Person }
import ../../src/roster { ListedMaintainer }
import ./employers { EmployerFields }
import ./name { Name }

pub view AdmitDialog(person: Person, companies: List<Text>, on.close) {
  var draft = Draft<Employer>.blank()

  <dialog.Dialog aria-label="Admit a maintainer" on.close={on.close()}>
    <form
      edits={edit @draft}
      key={person.id}
      on.submit={
        await Server.roster.admit(person.id, form)
        on.close()
      }
    >
      <hgroup>
        <h2>"Admit " <Name name={person.name}/> " as a maintainer"</h2>
        if person.is_invited {
          <p>"They'll be on the roll of proposals that open once they've accepted."</p>
        } else {
          <p>"They'll be on the roll of proposals that open from now on."</p>
        }
      </hgroup>
      <EmployerFields employer={edit @draft} companies={companies}/>
      <footer>
        <button type="button" on.click={on.close()}>"Cancel"</button>
        <button class="primary">"Admit"</button>
      </footer>
    </form>
  </dialog.Dialog>
}

pub view EmployerDialog(person: ListedMaintainer, companies: List<Text>, on.close) {
  var draft = Draft.of(person.employer)

  <dialog.Dialog aria-label="Change an employer" on.close={on.close()}>
    <form
      edits={edit @draft}
      key={person.id}
      on.submit={
        await Server.roster.record_employer(person.id, form)
        on.close()
      }
    >
      <hgroup>
        <h2><Name name={person.name}/> "'s employer"</h2>
        <p>"Open proposals keep their rolls, but need two employers by this record too."</p>
      </hgroup>
      <EmployerFields employer={edit @draft} companies={companies}/>
      <footer>
        <button type="button" on.click={on.close()}>"Cancel"</button>
        <button class="primary">"Save"</button>
      </footer>
    </form>
  </dialog.Dialog>
}
