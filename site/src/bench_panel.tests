import test_tabs
import ./looking { draw, on_spot, open_workshop, stroke }

with test_tabs

test "a stroke wraps the skein where it's made and in its mirror image, and can be untied" {
  set_time_limit(4m)
  tab = open_workshop()
  expect tab.is_disabled("Cut the ties") and tab.is_disabled("Undo")
  tab.type("Fold", "Mirror")
  stroke(tab, 5, 20, 25)
  tab.click("Untie")
  stroke(tab, 10, 10, 25)
  draw(tab)

  for column in [5, 15, 45] { expect on_spot(tab, column, 25).has(:brown) }
  for (column, bundle) in [(10, 25), (50, 25), (30, 25), (15, 6)] {
    expect on_spot(tab, column, bundle) == [:white, :white, :white]
  }

  tab.click("Cut the ties")
  expect tab.is_disabled("Cut the ties")
  tab.click("Undo")
  expect tab.is_enabled("Cut the ties")
}
