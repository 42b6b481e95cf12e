// Follows "A first cloth" in README.md.
import test_tabs { css, wait }
import ./book_helpers { widths_in_book }
import ./page_helpers { dip, open_page, stroke }

with test_tabs

const lined_up = "Lined up: 96% of the thread repeats after 360 ends, which is 2 rows."

// A quarter of the way across is column 15, and a reader won't hit that exactly.
test "a first cloth is tied, dipped, woven, drifts and comes back, as README.md says" {
  set_time_limit(8m)
  tab = open_page()
  for column in [10, 15, 20] {
    tab.click("New skein")
    tab.type("Fold", "Stripes")
    stroke(tab, column, column, 16)
    expect tab.is_visible("Now choose a jar. What's tied will stay white.")
    dip(tab, "indigo")
    tab.click("Weave it")
    expect tab.texts(css(".report")) == [lined_up]

    tab.click("Wider")
    wait(10s)
    expect tab.texts(css(".report")) == ["Drifting: 1 end wider than the mark at 177."]

    tab.click("Weave 177 ends wide")
    expect tab.texts(css(".report"))
      == ["Easing the turns at the edges, to bring the rows into line."]
    wait(6s)
    expect tab.texts(css(".report")) == [lined_up]
  }

  tab.click("Keep this cloth")
  expect widths_in_book(tab) == [177]
}
