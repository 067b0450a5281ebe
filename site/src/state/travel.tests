import test_tabs { BrowserTab }
import ../playing { choose, choose_another_night, house, open_with, run_drill, true_rooms }

with test_tabs

// Each way to open another night, once The Seagull's first has been solved.
table Route               | reaches: Str {
  address                 | "/?hotel=gables&night=3"
  address_without_a_night | "/?hotel=gables&night=1"
  card                    | "/?hotel=nightcap&night=1"
  another_night           | "/?hotel=seagull&night=2"
  stay                    | "/?hotel=seagull&night=2"
  onward                  | "/?hotel=marmalade&night=1"
  back                    | "/?hotel=slippers&night=1"
}

fn Route.follow(self, tab: BrowserTab) {
  match self {
    :address => tab.visit(@reaches)
    :address_without_a_night => tab.visit("/?hotel=gables")
    :card => choose(tab, "nightcap")
    :another_night => choose_another_night(tab)
    :stay => tab.click("Stay another night")
    :onward => tab.click("On to Hotel Marmalade")
    :back => tab.back()
  }
}

// A tab that has been busy setting a puzzle may hold an old copy of the save.
test "however a night is opened, it's remembered, and the saved work isn't written" {
  tab = open_with("\{}", "/")
  choose(tab, "seagull")
  house(tab, true_rooms)
  run_drill(tab)

  // The page would never write the space.
  saved = " {tab.stored(:local, "roll-call") else panic("the work was saved")}"
  tab.store(:local, "roll-call", saved)
  route = Route.all[each(0..Route.all.size)]
  route.follow(tab)
  expect tab.address() == route.reaches
  expect tab.stored(:local, "roll-call") == saved
  tab.visit("/")
  expect tab.address() == route.reaches
}
