import test_tabs { css, open_tab }

test "the page draws every tool in the catalog" with test_tabs {
  expect open_tab("/").count(css(".thumbnail")) == 20
}
