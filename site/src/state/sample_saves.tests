// Saves that the tests share, and ways to read one back.
import json
import test_tabs { BrowserTab, css }
import ./register { Register }

// Each "@" is where a bad entry can go. The Two Slippers has a stamp on nights 1 and 3, and night 2
// has a vacancy, a note and a tick.
pub const sound_parts: List<Text> = [
  `"latest":{"venue":"slippers","number":2}`,
  `"solved":[@{"venue":"slippers","number":1},@{"venue":"slippers","number":3}]`,
  `"sheets":[@[{"venue":"slippers","number":2},[[{"room":0},"nobody"]]],@[{"venue":"gables","number":4},[[{"queue":[0,1]},{"guest":"ada"}]]]]`,
  `"notes":[@[{"venue":"slippers","number":2},[[[{"room":3},"nobody"],"denied"]]],@[{"venue":"gables","number":6},[[[{"queue":[0,1]},{"guest":"ada"}],"maybe"]]]]`,
  `"ticks":[@[{"venue":"slippers","number":2},[0]],@[{"venue":"gables","number":5},[2,1]]]`,
  `"changed":[@{"venue":"gables","number":5},@{"venue":"slippers","number":2}]`,
]

pub fn save_of(parts: [Text]) -> Text { "\{" + parts.join(",").replace("@", "") + "}" }

// The sound save, with a bad entry at each "@" of one part.
pub fn save_with(bad: Str, part: Int) -> Text {
  var parts = copy sound_parts
  parts[part] = parts[part].replace("@", "{bad},")
  save_of(parts)
}

pub const notice = "Some of your saved work couldn't be read."

pub fn stored_register(tab: BrowserTab) -> Register? {
  json.try_decode<Register>(try tab.stored(:local, "roll-call"))
}

// The counts of solved nights under "Hotels", which must all be on The Two Slippers' card.
pub fn tallies(tab: BrowserTab) -> List<Text> {
  tab.click("Hotels")
  found = tab.texts(css(".tally"))
  expect tab.texts(css(".venue-slippers.listing .tally")) == found
  tab.click("Close")
  found
}
