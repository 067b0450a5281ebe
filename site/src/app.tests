import test_tabs { css, open_tab }

test "each guest has a monogram of their own" with test_tabs {
  expect open_tab("/").texts(css(".portrait text")).join("") == "ABCDEFGHIJKL"
}
