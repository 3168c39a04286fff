import test_tabs { css, open_tab }

test "every garment is drawn in a cloth of its own" with test_tabs {
  tab = open_tab("/")
  for garment in Garment.all {
    expect tab.texts(css(".swatch:has([fill='url(#cloth-{Int(garment)})'])")) == [garment.label]
  }
}
