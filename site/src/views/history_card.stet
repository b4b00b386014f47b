// The table of finished edges.
import fields
import icons { Icon }
import locale
import time
import extra/data_table
import ../rules/logbook { Edge, Name, Outcome, Setup, Tool }
import ../rules/model { Model }
import ./edge_dialog
import ./gauge { ShareBar, across }
import ./material { MaterialName }
import ./words

// The share of a life that fills a row's bar.
const longest_bar = 1.5

// `ending`, `jobs` and `share` are what the table searches and sorts by.
data Row {
  number: Int,
  day: time.Date,
  outcome: Outcome,
  ending: Text,
  is_counted: Bool,
  jobs: Text,
  minutes: F64,
  share: F64?,
  note: Text,
}

Row is fields.Fields

// A collision or an early break has no share, since it isn't wear.
fn row_of(number: Int, edge: Edge, model: Model) -> Row {
  share = model.share_of(edge.jobs)
  is_counted = model.counts(edge)
  Row {
    number,
    day: edge.day,
    outcome: edge.outcome,
    ending: if model.broke_early(edge) { "Broke early" } else { edge.outcome.label },
    is_counted,
    jobs: edge.jobs.map(job => "{job.material} {job.speed}").join(", "),
    minutes: edge.jobs.sum(job => job.total_minutes()),
    share: if is_counted and share > 0.0 { some(share) } else { none },
    note: edge.note,
  }
}

fn columns() -> List<data_table.Column> {
  outcomes = Outcome.all.map(it => data_table.FilterOption { value: it.name, label: it.label })
  [
    data_table.column("number", "Edge"),
    data_table.column("day", "Date"),
    data_table.column("outcome", "Ending", options: outcomes, cell_class: "wrap", also_shows: [
      "ending", "note",
    ]),
    data_table.column("jobs", "Jobs", sortable: false, cell_class: "wrap"),
    data_table.column("minutes", "In the cut", searchable: false),
    data_table.column("share", "Share of a life", searchable: false),
    data_table.actions_column("Correct"),
  ]
}

pub view HistoryCard(id: Int, tool: Tool, model: Model, materials: List<Name>) {
  live rows = tool.finished.map((number, edge) => row_of(number, edge, model))
  live table =
    data_table.table(@rows, row => "{row.number}", columns(), default_sort: "-day,-number")

  <section class="card history" aria-labelledby="history-title">
    <header class="heading">
      <h2 id="history-title">"Finished edges"</h2>
      <button on.click={edge_dialog.open_to_add(id, tool)}>
        <Icon name={icons.plus}/>"Add a past edge"
      </button>
    </header>
    if @rows.is_empty() {
      <p class="placeholder">
        "None yet. If you have some in a notebook, add them for a head start."
      </p>
    } else {
      <data_table.DataTable table={@table} label="Finished edges">
        view cell(row, field) {
          edge = tool.finished.get(row.number) else return
          match field {
            "number" => "#{row.number}"
            "day" => "{locale.date(row.day)}"
            "outcome" => <EndingCell edge={edge} label={row.ending}/>
            "jobs" => <JobsCell edge={edge} setup={tool.setup} materials={materials}/>
            "minutes" => <span class="minutes">{words.minutes(row.minutes)}</span>
            "share" => <ShareCell edge={edge} row={row} model={model} materials={materials}/>
            else => <button
              class="ghost icon small"
              aria-label="Correct edge {row.number}"
              on.click={edge_dialog.open_to_correct(id, tool, row.number)}
            >
              <Icon name={icons.pencil}/>
            </button>
          }
        }
      </data_table.DataTable>
    }
  </section>
}

view EndingCell(edge: Edge, label: Str) {
  <div class="ending">
    <span
      class="badge"
      class.success={edge.outcome == :still_good}
      class.warning={edge.outcome == :broke}
      class.danger={edge.outcome == :collision}
    >
      {label}
    </span>
    if not edge.note.is_empty() { <small class="muted">{edge.note}</small> }
  </div>
}

view JobsCell(edge: Edge, setup: Setup, materials: [Name]) {
  <ul class="cuts">
    for position, job in logbook.merged(edge.jobs) key position {
      <li>
        <MaterialName material={job.material} materials={materials}/>
        <span class="muted">" {words.cut(job, setup)}"</span>
      </li>
    }
  </ul>
}

view ShareCell(edge: Edge, row: Row, model: Model, materials: [Name]) {
  <div class="edge-share">
    if row.share is some(known) {
      <ShareBar
        jobs={logbook.merged(edge.jobs)}
        model={model}
        materials={materials}
        full={longest_bar}
      >
        <span class="mark" style.left="{across(1.0, longest_bar)}%"></span>
      </ShareBar>
      <span class="figure">{words.share_used(known, edge.outcome != :still_good)}</span>
    } else {
      <span class="figure muted">
        if row.is_counted { "Unknown" } else { "Not counted" }
      </span>
    }
  </div>
}
