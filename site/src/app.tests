import test_tabs { css, open_tab }

with test_tabs

test "the address picks the puzzle, and a bad one gets the first" {
  expect open_tab("/?hotel=gables&night=12").texts(css("h2")) == ["Twin Gables, night 12"]
  for address in ["/?hotel=ritz&night=2", "/?hotel=gables&night=0", "/?hotel=gables&night=x"] {
    tab = open_tab(address, browser: address)
    expect tab.texts(css("h2")) == ["The Two Slippers, night 1"]
    expect tab.address() == "/?hotel=slippers&night=1"
  }
}
