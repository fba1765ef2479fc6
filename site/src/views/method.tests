import test_tabs { css, open_tab }

with test_tabs

test "the method explains the margin, and what its percentage doesn't promise" {
  tab = open_tab("/")
  expect tab.texts(css(".method b"))[3..]
    == ["A margin for luck.", "Where to weigh more.", "A worst head by luck."]
  for caveat in ["is approximate", "for each limit alone", "assumes bell curves, and no drift"] {
    expect tab.has_text(css(".method .small-print"), caveat)
  }
}
