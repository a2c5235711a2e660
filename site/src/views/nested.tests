import test_tabs { css, open_tab }
import ../helpers { drawn_blocks, ridge }
import ../rules/models

with test_tabs

test "each nested pit is the best pit at its price" {
  set_time_limit(2m)

  tab = open_tab("/")
  tab.click("Nested pits")
  expect tab.count(css(".dug")) == 0 and tab.count(css(".fill[data-band='2000']")) == 0
  for price in [4000, 6000, 8000, 18_000] {
    expect drawn_blocks(tab, ".fill[data-band='{price}']") == models.best_by_cutting(ridge(), price)
  }

  // A larger pit mustn't be drawn over a smaller one.
  expect tab.attribute(css(".fill:has(+ [data-band='4000'])"), "data-band") == "6000"
}

test "a price in the key makes its outline the present pit's" {
  tab = open_tab("/")
  tab.click("Set the price to $6,000")
  expect tab.is_visible("The best pit at $6,000 a tonne")
  expect tab.attribute(css(".outline"), "d") == tab.attribute(css(".line[data-band='6000']"), "d")
  expect tab.attribute(css(".outline"), "d") != tab.attribute(css(".line[data-band='8000']"), "d")
}
