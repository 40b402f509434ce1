// One plant, as an instructor sees it.
import icons { Icon }
import widgets/tabs
import ../../src/history { RequestRow }
import ../../src/people
import ../../src/plants { PlantView, Warned }
import ./activity_table { ActivityTable }
import ./assign_form { AssignForm }
import ./floor_tab { FloorTab }
import ./lock_table { LockTable }
import ./namesakes { Addresses, told_apart }
import ./plant_menu { PlantMenu }
import ./request_table { RequestTable }
import ./shell { Shell }

type Tab = floor | locks | requests | activity

view PlantScreen(id: Text, edit tab: Tab = :floor) at "/plants/{id}" in Shell {
  live saved = await Server.plants.one(id)
  live addresses = await Server.people.namesakes()
  live plant = namesakes.with_addresses(@saved, @addresses)
  live has_conveyor = not @plant.floor.circuit.layout.ids_of(:conveyor).is_empty()
  var is_assigning = false

  <title>{@plant.name}</title>
  <header>
    <h1>{@plant.name}</h1>
    <a class="button ghost" href="/plants/{id}/design">
      <Icon name={icons.pencil_ruler}/>"Edit the drawing"
    </a>
    <button class="primary" disabled={not @has_conveyor} on.click={@is_assigning = true}>
      "Give a job"
    </button>
    <PlantMenu plant={@plant}/>
  </header>
  if @plant.is_closed {
    <p class="alert warning">"This plant is closed, so trainees can't see it or work in it."</p>
  }
  if not @plant.warned.is_empty() { <Unanswered warned={@plant.warned}/> }
  if not @has_conveyor {
    <p class="alert">"Draw a conveyor, and then you can give out jobs."</p>
  }
  <tabs.Tabs
    id="plant"
    aria-label="Views of the plant"
    items={Tab.all}
    selected={@tab}
    on.select={@tab = value}
  >
    view label(item) { <TabLabel tab={item} plant={@plant}/> }
  </tabs.Tabs>
  <tabs.Panel id="plant">
    match @tab {
      :floor => <FloorTab plant={@plant}/>
      :locks => <LockTable shown={@plant}/>
      :requests => <AllRequests plant_id={id} addresses={@addresses}/>
      :activity => <ActivityTable plant_id={id} addresses={@addresses}/>
    }
  </tabs.Panel>
  if @is_assigning {
    <AssignForm plant={@plant} on.close={@is_assigning = false}/>
  }
}

view Unanswered(warned: List<Warned>) {
  <div class="alert danger unanswered" role="status">
    <strong>"Warned, and yet to say that they've stopped work"</strong>
    <ul>
      for trainee in warned { <li>"{trainee.name} · {trainee.conveyor}"</li> }
    </ul>
  </div>
}

view TabLabel(tab: Tab, plant: PlantView) {
  match tab {
    :floor => "Floor"
    :locks => {
      "Locks "
      <span class="badge">"{plant.floor.circuit.locks.size}"</span>
    }
    :requests => {
      "Requests "
      if plant.refusal_count > 0 {
        <span class="badge danger">"{plant.refusal_count} refused"</span>
      }
    }
    :activity => "Activity"
  }
}

view AllRequests(plant_id: Text, addresses: Addresses) {
  live requests = Server.history.requests(plant_id)
  live rows = @requests.map(all => all.map(row => {
    RequestRow { ..row, trainee: told_apart(addresses, row.trainee_id, row.trainee) }
  }))

  <RequestTable plant_id={plant_id} rows={@rows}/>
}
