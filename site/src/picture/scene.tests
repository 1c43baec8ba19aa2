import test_tabs { css, open_tab }

with test_tabs

test "the old stairs are drawn, and each flight has as many steps as it says" {
  tab = open_tab("/")
  counts = [9, 5, 7, 11, 7, 12, 10, 6, 5, 11, 8, 6]
  expect tab.texts(css(".stonework .step-count")) == counts.map(count => "{count}")
  for at, count in counts {
    outline = tab.attribute(css(".stonework > :nth-child({at + 1}) > path"), "d") else ""
    expect outline.bytes.count(letter => letter == 'v') == count
  }
}

test "only the baker and the widow have moved in" {
  tab = open_tab("/")
  expect tab.texts(css(".home:not(.vacant) text")) == ["Bruno", "Odile"]
  expect tab.count(css(".vacant")) == 5
}
