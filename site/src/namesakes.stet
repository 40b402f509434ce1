// Tells an instructor which is which, where two people have one name.
import ../../src/plants { PlantView }

// The email addresses of those whose name is also someone else's, by id.
pub type Addresses = Map<Text, Text>

pub fn told_apart(addresses: Addresses, id: Str, name: Str) -> Text {
  if addresses.get(id) is some(address) { "{name} ({address})" } else { name }
}

pub fn with_addresses(take plant: PlantView, addresses: Addresses) -> PlantView {
  for edit member in plant.crew { member.name = told_apart(addresses, member.id, member.name) }
  for edit trainee in plant.warned {
    trainee.name = told_apart(addresses, trainee.id, trainee.name)
  }

  for id, edit name in plant.floor.names { name = told_apart(addresses, id, name) }
  plant
}
