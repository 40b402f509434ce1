// Requests for clearance, newest first. Each row leads to its diagram.
import extra/data_table { FilterOption }
import widgets/relative_time { RelativeTime }
import ../../src/history { RequestRow }
import ./badges { AnswerBadge, Reasons }

// `is_own` is for one trainee's requests, which need no names and no search.
pub view RequestTable(plant_id: Text, rows: List<RequestRow>?, is_own: Bool = false) {
  live answers = [
    FilterOption { value: "false", label: "Refused" },
    FilterOption { value: "true", label: "Cleared" },
  ]
  live columns = [
    data_table.column("trainee", "Trainee", filter: true),
    data_table.column("conveyor", "Conveyor"),
    data_table.column("is_granted", "Answer", options: @answers),
    data_table.column("live_sources", "Still live from", cell_class: "wrap"),
    data_table.column("reasons", "Why refused"),
    data_table.column("at", "Asked"),
  ].filter(column => not is_own or column.field != "trainee")
  live table =
    data_table.table(rows, row => "{row.trainee_id}/{row.number}", @columns, default_sort: "-at")

  <div class="stack">
    if not is_own { <data_table.Toolbar table={@table}/> }
    <data_table.Table table={@table} label="Requests" empty="Nobody has asked for clearance yet.">
      view cell(row, field) {
        match field {
          "conveyor" => <a
            class="row-link"
            href="/requests/{plant_id}/{row.trainee_id}/{row.number}"
          >
            {row.conveyor}
          </a>
          "is_granted" => <AnswerBadge is_granted={row.is_granted}/>
          "reasons" => <Reasons reasons={row.reasons}/>
          "at" => <RelativeTime at={row.at} is_past={true}/>
          else => "{@table.cell_text(row, field)}"
        }
      }
    </data_table.Table>
    if @table.page_count > 1 { <data_table.Footer table={@table}/> }
  </div>
}
