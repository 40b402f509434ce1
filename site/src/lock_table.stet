// Every lock that's hanging in a plant.
import fields
import extra/data_table { DataTable }
import widgets/relative_time { RelativeTime }
import ../../src/plant { Stage }
import ../../src/plants { PlantView }
import ./badges { StageBadge }

data LockRow { id: Text, switch: Text, owner: Text, conveyor: Text, stage: Stage, since: Moment }

LockRow is fields.Fields

fn lock_rows(shown: PlantView) -> List<LockRow> {
  drawing = shown.floor.circuit.layout
  shown.floor.circuit.locks.map(lock => {
    owner = shown.crew.first_where(member => member.id == lock.owner_id)
      else panic("a job stays while its locks do")
    LockRow {
      id: "{lock.switch_id}/{lock.owner_id}",
      switch: drawing.name_of(lock.switch_id),
      owner: owner.name,
      conveyor: drawing.name_of(owner.job.conveyor_id),
      stage: owner.job.stage,
      since: lock.since,
    }
  })
}

pub view LockTable(shown: PlantView) {
  live columns = [
    data_table.column("switch", "Switch"),
    data_table.column("owner", "Whose lock", filter: true),
    data_table.column("conveyor", "Conveyor"),
    data_table.column("stage", "Job"),
    data_table.column("since", "Hung"),
  ]
  live table = data_table.table(lock_rows(shown), row => row.id, @columns, default_sort: "switch")

  <DataTable table={@table} label="Locks" empty="No locks are hanging.">
    view cell(row, field) {
      match field {
        "stage" => <StageBadge stage={row.stage}/>
        "since" => <RelativeTime at={row.since} is_past={true}/>
        else => "{@table.cell_text(row, field)}"
      }
    }
  </DataTable>
}
