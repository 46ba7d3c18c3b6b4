// All six swaps, including those that a pin or the plumbing rules out.
import fields
import extra/data_table
import ./grid { meters }
import ./single_click { SingleClickButton }
import ./survey { Score }
import ./swaps { Swap, Trials }
import ./wording

// A swap that's ruled out has no figures, and nothing to offer.
data Row {
  name: Text,
  result: Text,
  offered: Swap? = none,
  conflicts: Int? = none,
  shared: Int? = none,
  doubled_back: Int? = none,
  carried: Int? = none,
}

Row is fields.Fields

pub view SwapTable(trials: Trials, baseline: Score, on.use: Swap) {
  live columns = [
    data_table.column("name", "Swap", sortable: false),
    data_table.column("result", "Result", sortable: false),
    data_table.column("conflicts", "Conflicts", numeric: true),
    data_table.column("shared", "Shared floor", numeric: true),
    data_table.column("doubled_back", "Doubling back", numeric: true),
    data_table.column("carried", "Trays carried", numeric: true),
    data_table.actions_column("Make the swap", width: 88),
  ]
  live table = data_table.table(rows_of(trials, baseline), row => copy row.name, @columns)

  <data_table.Table table={@table} label="Every swap, best first" class="swap-table">
    view cell(row, field) {
      match field {
        "shared" => "{length(row.shared)}"
        "doubled_back" => "{length(row.doubled_back)}"
        "carried" => "{length(row.carried)}"
        "actions" => if row.offered is some(swap) {
          <SingleClickButton
            class="small screen-only"
            aria-label="Swap {row.name}"
            on.press={on.use(swap)}
          >
            "Swap"
          </SingleClickButton>
        }
        else => "{@table.cell_text(row, field)}"
      }
    }
  </data_table.Table>
}

fn rows_of(trials: Trials, baseline: Score) -> List<Row> {
  allowed = trials.suggestions.map(suggestion => {
    score = suggestion.survey.score
    Row {
      name: wording.name_of_swap(suggestion.swap),
      result: score.compared_with(baseline).label,
      offered: suggestion.swap,
      conflicts: score.conflicts,
      shared: score.shared,
      doubled_back: score.doubled_back,
      carried: score.carried,
    }
  })

  allowed + trials.ruled_out.map(tried => Row {
    name: wording.name_of_swap(tried.swap),
    result: "Ruled out: {wording.describe_swap_refusal(tried.reason)}",
  })
}

fn length(steps: Int?) -> Text { steps.map(meters) else "" }
