import test_tabs { css, open_blank_tab, wait }
import ../playing { choose_another_night, seagull, shown, spot }

with test_tabs

// How a press has gone by the time that the night changes, and how it goes on.
type Press = click | click_then_drag | drag | tap | rest_then_drag | lift_then_drag

test "whatever is being pressed when the night changes, letting go changes nothing" {
  (target, press) = each(
    (spot("Street 4"), Press.click_then_drag),
    (spot("Street 4"), Press.drag),
    (spot("Street 4"), Press.rest_then_drag),
    (spot("Street 4"), Press.lift_then_drag),
    ("Notes", Press.click),
    ("Ask the porter", Press.click),
    (spot("Room 201"), Press.tap),
    (css(".statements li:first-child label"), Press.tap),
  )

  // Ada is fourth in the street, and is staying on both nights.
  tab = open_blank_tab()
  tab.visit(seagull)
  choose_another_night(tab)
  untouched = tab.screen()
  tab.back()

  by_mouse = press is :click | :click_then_drag | :drag
  if by_mouse {
    tab.hover(target)
    tab.pointer_down()
  } else {
    tab.finger_down(target, 20.0, 20.0)
  }

  if press == :drag { tab.hover(spot("Room 202")) }
  if press == :lift_then_drag { wait(1s) }
  tab.forward()
  match press {
    :click | :tap => {}
    :click_then_drag | :drag => tab.hover(spot("Room 201"))
    :rest_then_drag | :lift_then_drag => {
      wait(1s)
      tab.finger_move(spot("Room 201"), 20.0, 20.0)
    }
  }

  expect not tab.is_visible(css(".carried"))
  if by_mouse { tab.pointer_up() } else { tab.finger_up() }
  expect tab.screen() == untouched

  // The next press counts.
  tab.click(spot("Room 203"))
  expect shown(tab, "Room", [203]) == "vacant"
}
