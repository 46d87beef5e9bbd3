import test_tabs { css, open_tab }

with test_tabs

test "each space shows its height against the water" {
  tab = open_tab("/")
  expect tab.count(css("[data-space]")) == 77
  expect tab.texts(css("[data-space='2,3']")) == ["−1"]
  expect tab.texts(css("[data-space='3,2']")) == ["−1"]
  expect tab.texts(css("[data-space='10,3']")) == ["+8"]
}
