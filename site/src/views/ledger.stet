// Every pair that was run, whether or not it counts.
import locale
import extra/data_table
import ../rules/notebook { Entry, Sequel }
import ../rules/plan { max_runs }
import ../state
import ../text/evidence
import ./reason_dialog { ReasonDialog }

const every_pair = data_table.Query { page_size: max_runs / 2 }

// The record is read in the order that it was made, so no column sorts.
fn columns_for(unit: Str, is_open: Bool) -> List<data_table.Column> {
  var columns: List<data_table.Column> = [
    data_table.column("number", "Pair", sortable: false),
    data_table.column("order", "Order", sortable: false, cell_class: "order"),
    data_table.column(
      "old_time",
      "Old ({unit})",
      sortable: false,
      numeric: true,
      cell_class: "reading",
    ),
    data_table.column(
      "new_time",
      "New ({unit})",
      sortable: false,
      numeric: true,
      cell_class: "reading",
    ),
    data_table.column("change", "Change", sortable: false, numeric: true, cell_class: "reading"),
    data_table.column("recorded_at", "Recorded", sortable: false, cell_class: "date"),
    data_table.column("standing", "Standing", sortable: false, cell_class: "wrap"),
  ]

  if is_open {
    columns.push(data_table.actions_column("Actions", width: 100))
  }

  columns
}

pub view Ledger(id: Int, entry: Entry, sequel: Sequel) {
  // The number of the pair that she's being asked to give a reason for.
  var excluding: Int? = none

  live columns = columns_for(entry.trial.plan.unit.symbol, not entry.trial.has_ended())
  live table =
    data_table.table(evidence.rows(entry.trial), row => "{row.number}", @columns, query: every_pair)
  live disclosures =
    evidence.disclosures(entry, sequel, state.draft_for(id, entry.trial.pairs.size))

  <section class="card ledger" tabindex="-1">
    <h2>"The record"</h2>
    if not @disclosures.is_empty() {
      <ul class="disclosures">
        for at, line in @disclosures key at { <li>{line}</li> }
      </ul>
    }
    <data_table.Table
      table={@table}
      label="Pairs"
      cards={false}
      empty="Each pair will be listed here, whether or not it counts."
    >
      view cell(row, field) {
        match field {
          "recorded_at" => "{locale.date_time(row.recorded_at)}"
          "actions" => if row.is_counted {
            <button
              class="ghost small"
              aria-label="Exclude pair {row.number}"
              on.click={@excluding = row.number}
            >
              "Exclude…"
            </button>
          }
          else => <span class.excluded={not row.is_counted}>{@table.cell_text(row, field)}</span>
        }
      }
    </data_table.Table>
    if @excluding is some(number) {
      <ReasonDialog
        title="Exclude pair {number}?"
        accept="Exclude both runs"
        suggestions={["Another program was busy", "I mistyped a timing", "I ran the wrong build"]}
        on.give={state.apply(id, :exclude(number - 1, value))}
        on.close={@excluding = none}
      >
        "Both of its runs stop counting, for good. They stay in the record with your reason, and the budget doesn't get them back."
      </ReasonDialog>
    }
  </section>
}
