// The table of maintainers, with the chair's menu for each.
import avatar { Avatar }
import fields
import icons { Icon }
import locale
import extra/data_table
import widgets/dialog
import widgets/menus
import ../../share/names { isolated }
import ../../src/maintainer { Standing }
import ../../src/roster { ListedMaintainer }
import ./employers { EmployerTag, employer_name }
import ./name { Name }
import ./roster_dialogs { EmployerDialog }

// What the table sorts, searches and filters by.
data Row { id: Text, name: Text, employer: Text, standing: Text, last_active_at: Moment }

Row is fields.Fields

fn row_for(person: ListedMaintainer) -> Row {
  Row {
    id: person.id,
    name: person.name,
    employer: employer_name(person.employer),
    standing: standing_name(person.standing),
    last_active_at: person.last_active_at,
  }
}

table standing_name(standing: Standing) -> Str {
  :active  => "Active"
  :away    => "Away"
  :invited => "Invited"
  :retired => "Retired"
}

fn columns_for(is_chair: Bool) -> List<data_table.Column> {
  var columns: List<data_table.Column> = [
    data_table.column("name", "Name"),
    data_table.column("employer", "Employer", filter: true),
    data_table.column("standing", "Standing", filter: true),
    data_table.column("last_active_at", "Last active", cell_class: "wide-only"),
  ]
  if is_chair { columns.push(data_table.actions_column("Changes")) }
  columns
}

pub view RosterTable(maintainers: List<ListedMaintainer>, companies: List<Text>, is_chair: Bool) {
  live table = data_table.table(
    maintainers.map(row_for),
    row => row.id,
    columns_for(is_chair),
    default_sort: "standing,name",
  )
  var editing_id: Text? = none

  <data_table.DataTable
    table={@table}
    label="All maintainers"
    empty="Nobody has been admitted yet."
  >
    view cell(row, field) {
      person = maintainers.first_where(it => it.id == row.id) else return
      match field {
        "name" => <span class="person">
          <Avatar name={row.name}/><Name class="name" name={row.name}/>
        </span>
        "employer" => <EmployerTag employer={person.employer} color={person.color}/>
        "standing" => <StandingCell person={person}/>
        "last_active_at" => "{locale.date_time(row.last_active_at)}"
        else => <ChairMenu person={person} on.change_employer={@editing_id = row.id}/>
      }
    }
  </data_table.DataTable>
  if maintainers.first_where(it => it.id == @editing_id) is some(person) {
    <EmployerDialog person={person} companies={companies} on.close={@editing_id = none}/>
  }
}

view StandingCell(person: ListedMaintainer) {
  <span
    class="status"
    class.success={person.standing is :active}
    class.warning={person.standing is :away}
  >
    {standing_name(person.standing)}
    if person.standing is :active { " until {locale.moment_date(person.active_until)}" }
  </span>
}

view ChairMenu(person: ListedMaintainer, on.change_employer) {
  action retire() {
    skip if running

    detail =
      "They'll be left off new rolls, and keep their seats on the ones that are already fixed."
    if await dialog.confirm("Retire {isolated(person.name)}?", detail: detail, accept: "Retire") {
      await Server.roster.retire(person.id)
    }
  }

  <menus.Menu class="ghost icon small" aria-label="Change {person.name}">
    view label() { <Icon name={icons.ellipsis}/> }
    <menus.MenuItem on.click={on.change_employer()}>"Change employer…"</menus.MenuItem>
    if person.standing is :retired {
      <menus.MenuItem on.click={await Server.roster.reinstate(person.id)}>
        "Reinstate"
      </menus.MenuItem>
    } else {
      <menus.MenuItem on.click={retire()}>"Retire…"</menus.MenuItem>
    }
  </menus.Menu>
}
