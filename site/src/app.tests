import test_tabs { css, open_tab }
import ./rules/garments { Garment }

test "a glimpse is painted from the inside out, and only on the near side" with test_tabs {
  tab = open_tab("/")
  expect tab.count(css("#pose-milo-0 [data-spot=seam]")) == 0
  for at, garment in [Garment.raincoat, :vest, :blouse] {
    band = css("#pose-milo-180 [data-spot=seam] > :nth-child({at + 1})")
    expect tab.attribute(band, "fill") == "url(#cloth-{Int(garment)})"
  }
}
