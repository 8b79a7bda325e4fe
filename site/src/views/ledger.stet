// Every pair that was run, whether or not it counts.
import locale
import extra/data_table
import ../rules/notebook { Entry, Sequel }
import ../rules/plan { Plan, max_runs }
import ../state
import ../text/disclosures
import ../text/tables { PairRow }
import ./reason_dialog { ReasonDialog }

const every_pair = data_table.Query { page_size: max_runs / 2 }

fn figure_column(field: Str, label: Str) -> data_table.Column {
  data_table.column(
    field,
    label,
    sortable: false,
    numeric: true,
    cell_class: "reading",
    has_data: false,
  )
}

// The record is read in the order that it was made, so no column sorts.
fn columns_for(plan: Plan, is_open: Bool) -> List<data_table.Column> {
  figures: List<data_table.Column> = [
    figure_column("old_time", "Old ({plan.unit.symbol})"),
    figure_column("new_time", "New ({plan.unit.symbol})"),
    figure_column("change", "Change"),
  ]

  if plan.has_named_measures() {
    return [data_table.column("measure", "Measure", sortable: false, has_data: false)] + figures
  }

  var columns: List<data_table.Column> = [
    data_table.column("number", "Pair", sortable: false),
    data_table.column("order", "Order", sortable: false, cell_class: "order"),
  ]
  columns += figures
  columns += [
    data_table.column("recorded_at", "Recorded", sortable: false, cell_class: "date"),
    data_table.column("standing", "Standing", sortable: false, cell_class: "wrap"),
  ]

  if is_open {
    columns.push(data_table.actions_column("Actions", width: 100))
  }

  columns
}

const nothing_yet = "Each pair will be listed here, whether or not it counts."

pub view Ledger(id: Int, entry: Entry, sequel: Sequel) {
  // The number of the pair that she's being asked to give a reason for.
  var excluding: Int? = none

  live is_open = not entry.trial.has_ended()
  live columns = columns_for(entry.trial.plan, @is_open)
  live table = data_table.table(
    tables.pair_rows(entry.trial),
    row => "{row.number}",
    @columns,
    query: every_pair,
  )
  live lines = disclosures.lines(entry, sequel, state.draft_for(id, entry.trial.pairs.size))

  <section class="card ledger" tabindex="-1">
    <h2>"The record"</h2>
    if not @lines.is_empty() {
      <ul class="disclosures">
        for at, line in @lines key at { <li>{line}</li> }
      </ul>
    }
    if entry.trial.plan.has_named_measures() {
      <data_table.Table
        class="by-measure"
        table={@table}
        label="Pairs"
        cards={false}
        empty={nothing_yet}
      >
        view row(_, row) {
          <PairByMeasure
            row={row.record}
            is_open={@is_open}
            on.exclude={@excluding = row.record.number}
          />
        }
      </data_table.Table>
    } else {
      <data_table.Table
        class="by-pair"
        table={@table}
        label="Pairs"
        cards={false}
        empty={nothing_yet}
      >
        view cell(row, field) {
          match field {
            "recorded_at" => "{locale.date_time(row.recorded_at)}"
            "actions" => <ExcludeButton row={row} on.exclude={@excluding = row.number}/>
            "old_time" => <Cell row={row} text={row.measures[0].old_time}/>
            "new_time" => <Cell row={row} text={row.measures[0].new_time}/>
            "change" => <Cell row={row} text={row.measures[0].change}/>
            else => <Cell row={row} text={@table.cell_text(row, field)}/>
          }
        }
      </data_table.Table>
    }
    if @excluding is some(number) {
      <ReasonDialog
        title="Exclude pair {number}?"
        accept="Exclude both runs"
        suggestions={["Another program was busy", "I mistyped a timing", "I ran the wrong build"]}
        on.give={state.apply(id, :exclude(number - 1, value))}
        on.close={@excluding = none}
      >
        "Both of its runs stop counting, for good. They stay in the record with your reason, and the budget doesn't get them back."
        if entry.trial.plan.has_named_measures() { " That goes for every measure." }
      </ReasonDialog>
    }
  </section>
}

// Six measures won't fit side by side on a phone or on paper. So a pair has a line of its own, and
// then one for each measure.
view PairByMeasure(row: PairRow, is_open: Bool, on.exclude) {
  <tr class="pair">
    <td colspan="4">
      <div>
        <b>"Pair {row.number}"</b>
        <span class="order">{row.order}</span>
        <span class="date muted">"{locale.date_time(row.recorded_at)}"</span>
        <span class="wrap" class.excluded={not row.is_counted}>{row.standing}</span>
        if is_open { <ExcludeButton row={row} on.exclude={on.exclude()}/> }
      </div>
    </td>
  </tr>
  for at, cells in row.measures key at {
    <tr>
      <td><Cell row={row} text={cells.measure}/></td>
      for place, figure in [cells.old_time, cells.new_time, cells.change] key place {
        <td class="reading"><Cell row={row} text={figure}/></td>
      }
    </tr>
  }
}

view Cell(row: PairRow, text: Str) {
  <span class.excluded={not row.is_counted}>{text}</span>
}

view ExcludeButton(row: PairRow, on.exclude) {
  if row.is_counted {
    <button class="ghost small" aria-label="Exclude pair {row.number}" on.click={on.exclude()}>
      "Exclude…"
    </button>
  }
}
