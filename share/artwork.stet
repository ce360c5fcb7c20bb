// The terms for a drawing. The picture itself is shared somewhere else, at a link (links.stet).

// What one person may add to a battle, since drawings and messages are never deleted.
pub const max_own_drawings = 1_000  // counting those that they've withdrawn
pub const max_own_messages = 500    // unless they're its host
pub const max_own_messages_per_drawing = 50

// What everyone together may add, since each of a battle's screens reads all of its drawings.
pub const max_total_drawings = 20_000

pub table Kind | label: Str {
  sketch       | "Sketch"
  finished     | "Finished piece"
}

pub table Kind.other(self) -> Kind {
  :sketch   => :finished
  :finished => :sketch
}

pub table Status | label: Str {
  pending        | "Pending"
  disputed       | "Disputed"
  acknowledged   | "Acknowledged"
  turned_down    | "Turned down"
  withdrawn      | "Withdrawn"
}

pub fn Status.is_unsettled(self) -> Bool {
  claim result == (self is not :acknowledged | :turned_down | :withdrawn)

  self is :pending | :disputed
}

pub fn Status.is_dropped(self) -> Bool { self is :turned_down | :withdrawn }

// What can be done with a logged drawing. To reclassify one is to acknowledge it as the other kind.
pub type Decision = acknowledge | reclassify | dispute | turn_down | withdraw

// An artist is always told why their drawing isn't taken as they logged it.
pub fn Decision.needs_reason(self) -> Bool { self is :reclassify | :dispute | :turn_down }

// What someone is to a drawing. Anyone can take any name, but not a part, so a message shows both.
pub table Part | label: Str {
  artist       | "Artist"
  owner        | "Owner"
  host         | "Host"
}

pub type Caption = Text where it.char_count() <= 200, "Keep the caption to 200 characters."
pub type Note = Text where it.char_count() <= 1_000, "Keep this to 1,000 characters."
