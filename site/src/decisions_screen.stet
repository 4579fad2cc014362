// What has been decided, to sort and search.
import fields
import locale
import extra/data_table
import ../../src/decisions { Decision }
import ./layout { Shell }
import ./name { Name }
import ./needs { StageBadge, stage_name }

// The outcome is here in words, which is how the table's filter lists it.
data Row { decision: Decision, outcome: Text }

Row is fields.Fields

view DecisionsScreen() at "/decisions" in Shell {
  live decided = await Server.decisions.list()
  live rows = @decided.map(decision => Row { decision, outcome: stage_name(decision.stage) })
  live columns = [
    data_table.column("decision.title", "Proposal", cell_class: "wrap", also_shows: [
      "decision.number",
    ]),
    data_table.column("outcome", "Outcome", filter: true),
    data_table.column("decision.decided_at", "Decided"),
    data_table.column("decision.author", "Author", filter: true),
    data_table.column("decision.support", "Endorsed by"),
    data_table.column("decision.employers", "Employers"),
  ]
  live table = data_table.table(
    @rows,
    row => "{row.decision.number}",
    @columns,
    default_sort: "-decision.decided_at",
  )

  <title>"Decisions"</title>
  <header>
    <hgroup>
      <h1>"Decisions"</h1>
      <p>"Every proposal that has passed, lapsed or been withdrawn. None of these can change."</p>
    </hgroup>
  </header>
  <data_table.DataTable table={@table} label="All decisions" empty="Nothing has been decided yet.">
    view cell(row, field) { <DecisionCell decision={row.decision} field={field}/> }
  </data_table.DataTable>
}

view DecisionCell(decision: Decision, field: Str) {
  match field {
    "decision.title" => {
      <a class="row-link" href="/proposals/{decision.number}">
        "{decision.title} " <span class="muted">"#{decision.number}"</span>
      </a>
    }
    "outcome" => <StageBadge stage={decision.stage}/>
    "decision.decided_at" => "{locale.moment_date(decision.decided_at)}"
    "decision.author" => <Name name={decision.author}/>
    "decision.support" => "{decision.support} of {decision.roll_size}"
    else => "{decision.employers}"
  }
}
