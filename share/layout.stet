// What an instructor draws: parts on a grid, and the cables between them.
import ./paths { Cable }

pub const column_count = 12
pub const row_count = 10

pub type PartName = Text
  where not it.is_blank() and it.char_count() <= 24, "Enter a name of up to 24 characters."

pub table Kind | label: Str     | is_source: Bool {
  mains        | "Mains supply" | true
  backup       | "Backup feed"  | true
  switch       | "Switch"       | false
  panel        | "Panel"        | false
  conveyor     | "Conveyor"     | false
}

pub data Spot { column: Int, row: Int } where 0 <= column < column_count and 0 <= row < row_count

pub data Part { name: PartName, kind: Kind, spot: Spot }

pub data Layout {
  parts: Map<Int, Part> = Map(),  // by id
  cables: List<Cable> = [],

  // An id is never used again, so a screen that's out of date can't act on the wrong part.
  next_id: Int = 1,
}

pub fn Layout.has_kind(self, id: Int, kind: Kind) -> Bool { @parts.get(id)?.kind == kind }

pub fn Layout.is_source(self, id: Int) -> Bool {
  claim result == (@parts.get(id) is some(part) and part.kind is :mains | :backup)

  @parts.get(id) is some(part) and part.kind.is_source
}

pub fn Layout.name_of(self, id: Int) -> Text { @parts.get(id)?.name else "A removed part" }

// The parts of one kind, in the order of their names.
pub fn Layout.ids_of(self, kind: Kind) -> List<Int> {
  @parts.keys().filter(id => @has_kind(id, kind)).sorted_by(id => @name_of(id))
}
