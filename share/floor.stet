// A plant as one person is shown it.
import ./circuit { Circuit }

pub data Floor {
  circuit: Circuit,
  stuck: List<Int>,        // the stuck switches that this person knows of
  welded: List<Int>,       // and the welded ones
  names: Map<Text, Text>,  // of the locks' owners, by id

  // Who turned each switch off, until it next moves. A trainee is sent only her own turns.
  turned_off_by: Map<Int, Text>,
  under_repair: List<Int>,  // the conveyors on which someone is cleared
}

// Where the power can go, as far as this person knows.
pub fn Floor.known_circuit(self) -> Circuit { @circuit.with_welds(@welded) }

// The switches that aren't known to be welded or stuck on.
pub fn Floor.lockable(self) -> List<Int> {
  claim every id: Int {
    result.has(id)
      == (@circuit.layout.parts.get(id)?.kind == :switch
        and not @welded.has(id)
        and not (@stuck.has(id) and not @circuit.off.has(id)))
  }

  @circuit.layout.ids_of(:switch).filter(id => {
    not @welded.has(id) and (@circuit.off.has(id) or not @stuck.has(id))
  })
}

// Whether it would do to lock off all of those.
pub fn Floor.can_be_isolated(self, conveyor_id: Int) -> Bool {
  not @circuit.reaches_source(conveyor_id, @lockable())
}

pub fn Floor.name_of(self, owner_id: Str) -> Text { @names.get(owner_id) else "Someone" }

// A lock's tag has room for one word.
pub fn Floor.first_name(self, owner_id: Str) -> Text {
  name = @name_of(owner_id)
  Text(name.trim().cut(' ').0)
}
