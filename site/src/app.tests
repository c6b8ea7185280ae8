import test_tabs { css, open_tab }

test "the page opens on HAND" with test_tabs {
  tab = open_tab("/")
  expect tab.texts(css(".start b")) == ["H", "A", "N", "D"]
  expect tab.texts(css(".start small")) == ["dots 1-2-5", "dot 1", "dots 1-3-4-5", "dots 1-4-5"]
}
