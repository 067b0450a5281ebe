// A link, a stamp and a sheet of saved marks each name a puzzle by its hotel and night alone. So
// the puzzles that have been published must never change, and published.txt records a sample of
// them. If this fails, mend the setter and leave the record as it is.
import codec
import sha256
import ./guests { Guest }
import ./puzzle { Puzzle }
import ./setter
import ./statements { Statement }
import ./venues { Venue }

const record: [u8] = embed "published.txt"
const nights = [1, 2, 3, 4, 5, 6, 7, 8, 365, 999_999]

// Rooms and landings are in the order by which saved marks refer to them. A statement's wording is
// left out, since that's free to improve.
fn summary(puzzle: Puzzle) -> Text {
  building = puzzle.clues.hotel
  rooms = List.filled_by(building.rooms.size, room => {
    "{building.rooms[room].number}{initial_or(puzzle.solution[room], "-")}"
  })

  signs = building.landings.map(it => "{it.first.name} from {building.rooms[it.first_room].number}")
  roll = puzzle.clues.roll.map(listed => initial_or(listed, "?"))
  said = puzzle.clues.statements.map(shorthand)
  "{rooms.join(" ")} | {signs.join(", ")} | {roll.join("")} | {said.join(", ")}"
}

fn initial_or(guest: Guest?, blank: Str) -> Text { guest?.initial() else blank }

fn shorthand(statement: Statement) -> Text {
  details: Text = match statement.memory {
    :odd_number | :even_number | :nearest_room | :farthest_room | :beside_vacancy => ""
    :on_floor(number) | :vacancies_in_corridor(number) | :last_on(number) => " {number}"
    :next_door_to(other) | :same_corridor_as(other) | :higher_than(other) | :out_before(other) =>
      " {other.initial()}"
    :right_behind(other, landing) => " {other.initial()} {landing}"
    :queue_of(size, landing) => " {size} {landing}"
  }

  "{statement.speaker.initial()} {statement.memory.name}{details}"
}

test "each night still has the puzzle that was published for it" {
  set_time_limit(120s)
  lines = record.utf8_lossy().lines().map(line => "{line}")
  expect lines.size == Venue.all.size * nights.size

  at = each(0..lines.size)
  (venue, number) = (Venue.all[at / nights.size], nights[at % nights.size])
  expect "{venue.name} {number} | {summary(setter.set(venue, number))}" == lines[at]
}

// The rare nights have the fewest and the most statements of a hotel's first thousand or more.
data Sample { first_nights: Int, rare_nights: List<Int>, digest: Text }

table wider_sample(venue: Venue) -> Sample {
  :slippers  => Sample { first_nights: 2000, rare_nights: [19, 5], digest: "23647001c476" }
  :nightcap  => Sample { first_nights: 2000, rare_nights: [1, 2], digest: "ba04ba490139" }
  :seagull   => Sample { first_nights: 1000, rare_nights: [21, 13253], digest: "3ac225b8d227" }
  :marmalade => Sample { first_nights: 500, rare_nights: [275, 1203], digest: "ec45c44b58c6" }
  :gables    => Sample { first_nights: 200, rare_nights: [344, 2115], digest: "eb4349ca7ac7" }
  :corkscrew => Sample { first_nights: 100, rare_nights: [1726, 335], digest: "3b323a5b701f" }
  :insomnia  => Sample { first_nights: 12, rare_nights: [30, 375], digest: "6094f67db807" }
}

test "many more nights, and some rare ones, still have the puzzles that were published" {
  set_time_limit(120s)
  venue = Venue.all[each(0..Venue.all.size)]
  sample = wider_sample(venue)
  numbers = List.filled_by(sample.first_nights, at => at + 1) + sample.rare_nights
  summaries = numbers.map(number => summary(setter.set(venue, number))).join("\n")
  expect codec.hex(sha256.sha256(summaries)[..6]) == sample.digest
}
