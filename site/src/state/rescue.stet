// Reading a save that may be damaged.
import json { Json }
import ../rules/notes { Note, Topic }
import ../rules/spots { Mark, Spot }
import ../rules/venues { Night }
import ./register { Register }

// Reads all that can be read, so that a bad entry costs only itself.
pub fn read(text: Str) -> Register? {
  if json.try_decode<Register>(text) is some(whole) { return whole }
  afresh = Register { damaged_text: text }
  lenient = json.Options { allow_duplicates: true, keep_deeper_raw: true }
  parts = json.parse_with(text, lenient) catch _ { return afresh }
  Register {
    ..afresh,
    latest: json.try_decode<Night>(parts.at("latest").json()) else afresh.latest,
    solved: readable<Night>(parts.at("solved")),
    sheets: Map.of(readable<(Night, Map<Spot, Mark>)>(parts.at("sheets")), entry => entry),
    notes: Map.of(readable<(Night, Map<Topic, Note>)>(parts.at("notes")), entry => entry),
    ticks: Map.of(readable<(Night, List<Int>)>(parts.at("ticks")), entry => entry),
    changed: readable<Night>(parts.at("changed")),
  }
}

fn readable<T: Json + Owned>(entries: json.Node) -> List<T> {
  var found = List<T>()
  for entry in entries.as_list() else json.no_items {
    if json.try_decode<T>(entry.json()) is some(value) { found.push(value) }
  }

  found
}
