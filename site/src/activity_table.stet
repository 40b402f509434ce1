// What the trainees have done in a plant, newest first.
import locale
import extra/data_table { DataTable }
import ../../src/history { LogRow }
import ./namesakes { Addresses, told_apart }

pub view ActivityTable(plant_id: Text, addresses: Addresses) {
  live activity = Server.history.activity(plant_id)
  live rows = @activity.map(latest => latest.rows.map(row => {
    LogRow { ..row, trainee: told_apart(addresses, row.trainee_id, row.trainee) }
  }))

  live columns = [
    data_table.column("trainee", "Trainee", filter: true),
    data_table.column("deed", "What happened", filter: true),
    data_table.column("part", "Part", filter: true),
    data_table.column("at", "When"),
  ]
  live table = data_table.table(@rows, row => "{row.position}", @columns)

  <DataTable table={@table} label="Activity" empty="Nothing has happened here yet.">
    view cell(row, field) {
      if field == "at" { {locale.date_time(row.at)} } else { {@table.cell_text(row, field)} }
    }
  </DataTable>
  if @activity is some(activity) and activity.has_older {
    <p class="muted">"These are only the newest {activity.rows.size.with_commas()} entries."</p>
  }
}
