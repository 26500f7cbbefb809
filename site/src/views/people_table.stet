// Every sample user, with what the central switch does for them.
import fields
import extra/data_table
import ../rules/census { Outcome }
import ../rules/trail { Step, steps_passed }
import ../state/counts
import ../state/focus

pub data Line {
  id: Int,
  name: Text,
  number: Int,
  platform: Text,
  country: Text,
  plan: Text,
  version: Text,
  result: Text,
}

pub Line is fields.Fields

pub view PeopleTable() {
  live lines = counts.census.map(outcome => line_for(outcome, focus.steps))
  live columns = [
    data_table.column("name", "Name"),
    data_table.column("number", "Number", numeric: true),
    data_table.column("platform", "Platform", filter: true),
    data_table.column("country", "Country", filter: true),
    data_table.column("plan", "Plan", filter: true),
    data_table.column("version", "Version", filter: true),
    data_table.column("result", "Result", filter: true),
  ]
  live table = data_table.table(@lines, line => "{line.id}", @columns)

  <div class="people">
    <div class="filters">
      <data_table.Search table={@table}/>
      for column in @columns key column.field {
        if column.filter { <data_table.Filter table={@table} field={column.field}/> }
      }
      // A result that was filtered on can vanish with an edit, and would leave the table empty.
      if @table.shown_query.is_filtered() {
        <button class="ghost" on.click={@table.show(@table.shown_query.unfiltered())}>
          "Clear"
        </button>
      }
    </div>
    <data_table.Table
      table={@table}
      label="Sample users"
      empty="No user fits that search and those filters."
    >
      view cell(line, field) {
        match field {
          "name" => <button class="link switch-link" on.click={focus.pick(line.id)}>
            {line.name}
          </button>
          else => "{@table.cell_text(line, field)}"
        }
      }
    </data_table.Table>
    <data_table.Footer table={@table}/>
  </div>
}

fn line_for(outcome: Outcome, steps: [Step]) -> Line {
  person = outcome.person
  Line {
    id: person.id,
    name: person.name,
    number: person.number,
    platform: person.platform.label,
    country: person.country.label,
    plan: person.plan.label,
    version: person.version.label,
    result: match steps.get(steps_passed(steps, outcome)) {
      some(step) => "Stopped at {step.switch.name}"
      none => "Gets it"
    },
  }
}
