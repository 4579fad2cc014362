// The maintainers, who they work for and who is active. The chair admits newcomers here.
import avatar { Avatar }
import ../../src/account
import ../../src/people
import ../../src/roster { ListedMaintainer }
import ./layout { Shell }
import ./name { Name }
import ./roster_dialogs { AdmitDialog }
import ./roster_table { RosterTable }

view RosterScreen() at "/maintainers" in Shell {
  live me = await Server.account.me()
  live maintainers = await Server.roster.list()
  live companies = companies_of(@maintainers)
  live active = @maintainers.count(it => it.standing is :active)
  live away = @maintainers.count(it => it.standing is :away)

  <title>"Maintainers"</title>
  <header>
    <hgroup>
      <h1>"Maintainers"</h1>
      <p>"{@active} active and {@away} away. Only those who are active go on a new roll."</p>
    </hgroup>
  </header>
  if @me.is_chair {
    <Newcomers companies={@companies}/>
  }
  <RosterTable maintainers={@maintainers} companies={@companies} is_chair={@me.is_chair}/>
}

fn companies_of(maintainers: [ListedMaintainer]) -> List<Text> {
  var companies = List<Text>()
  for person in maintainers {
    if person.employer is :company(name) and not companies.has(name) { companies.push(name) }
  }

  companies.sorted()
}

view Newcomers(companies: List<Text>) {
  live accounts = Server.people.list()
  live waiting = (@accounts else []).filter(person => person.may_admit)

  var admitting_id: Text? = none

  if not @waiting.is_empty() {
    <div class="card">
      <h2>"Not maintainers yet"</h2>
      <ul class="list">
        for person in @waiting {
          <li>
            <Avatar name={person.name}/>
            <div>
              <Name name={person.name}/>
              <small>
                {person.email}
                if person.is_invited { " · invited" }
                if person.role is :chair { " · chair" }
              </small>
            </div>
            <button aria-label="Admit {person.name}" on.click={@admitting_id = person.id}>
              "Admit…"
            </button>
          </li>
        }
      </ul>
    </div>
  }
  if (@accounts else []).first_where(it => it.id == @admitting_id) is some(person) {
    <AdmitDialog person={person} companies={companies} on.close={@admitting_id = none}/>
  }
}
