import ./hotel { sample, sample_plan }
import ./setter
import ./spots

// The sample's corridors, nearest room first, are Ada, a vacancy and Basil; Cleo and Dev; and a
// vacancy, Edith and Felix. The Rose Landing has Edith, Cleo, Felix and Dev.
fn who_could_say(memory: Memory) -> Text {
  drill = sample.drill(sample_plan)
  speakers = Guest.all.filter(speaker => Statement { speaker, memory }.holds(sample, drill))
  speakers.map(guest => guest.initial()).join("")
}

test "statements about one's own room" {
  expect who_could_say(:on_floor(1)) == "AB"
  expect who_could_say(:odd_number) == "ABDF"
  expect who_could_say(:even_number) == "CE"
  expect who_could_say(:nearest_room) == "AC"
  expect who_could_say(:farthest_room) == "BDF"
}

test "statements about vacancies stop at the ends of the corridor" {
  expect who_could_say(:beside_vacancy) == "ABE"
  expect who_could_say(:vacancies_in_corridor(0)) == "CD"
  expect who_could_say(:vacancies_in_corridor(1)) == "ABEF"
}

test "statements about another guest" {
  expect who_could_say(:next_door_to(:cleo)) == "D"
  expect who_could_say(:next_door_to(:basil)) == ""
  expect who_could_say(:same_corridor_as(:basil)) == "A"
  expect who_could_say(:higher_than(:ada)) == "CDEF"
  expect who_could_say(:higher_than(:gus)) == ""
  expect who_could_say(:out_before(:cleo)) == "ABE"
}

test "statements about a landing are only true of those who queued there" {
  expect who_could_say(:right_behind(:edith, 0)) == "C"
  expect who_could_say(:right_behind(:ada, 0)) == ""
  expect who_could_say(:last_on(0)) == "D"
  expect who_could_say(:queue_of(4, 0)) == "CDEF"
  expect who_could_say(:queue_of(3, 0)) == ""
}

fn said(memory: Memory) -> Text { Statement { speaker: :ada, memory }.words(sample) }

test "the words name the right floor, number, guest and landing" {
  expect said(:on_floor(2)) == "I was fast asleep on the second floor."
  expect said(:odd_number).contains("was odd") and said(:even_number).contains("was even")
  expect said(:vacancies_in_corridor(2)) == "My corridor had exactly two vacancies."
  expect said(:right_behind(:dev, 0)) == "I was right behind Dev on the Rose Landing."
  expect said(:queue_of(4, 0)) == "Counting me, four of us queued on the Rose Landing."
}

// A shuffled plan seldom leaves a landing this empty, so the reader in setter.tests may not see it.
test "a guest who queued alone says so" {
  drill = sample.drill([:ada, :basil, :cleo, none, none, none, :dev, none])
  expect Statement { speaker: :dev, memory: :queue_of(1, 0) }.holds(sample, drill)
  expect said(:queue_of(1, 0)) == "I had the Rose Landing all to myself."
}

test "chatter can't be mistaken for a second clue" {
  clue_words = "floor room door corridor stairs landing queue vacant empty odd even left right"
  for memory in setter.every_memory(spots.sample_clues) {
    for remark in chatter(memory) {
      plain = remark.lower_ascii().replace(".", "").replace(",", "").replace("?", "")
      expect plain.words().list().filter(word => clue_words.words().list().has(word)) == []
    }
  }
}

test "a statement is about just the guests and the landing that its words name" {
  for memory in setter.every_memory(spots.sample_clues) {
    statement = Statement { speaker: :ada, memory }
    expect (statement.landing() == 0) == said(memory).contains("Rose Landing")
    for guest in Guest.all {
      expect statement.mentions(guest) == (guest == :ada or said(memory).contains(guest.title))
    }
  }
}
