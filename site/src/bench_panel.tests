import test_tabs { css, wait }
import ./page_helpers { dip, open_workshop, stroke }
import ./screen_helpers { Hue, draw, hue, on_bench, on_spot }

with test_tabs

test "a stroke wraps the skein where it's made and in its mirror image, and can be untied" {
  set_time_limit(8m)
  tab = open_workshop()
  expect tab.is_disabled("Cut the ties")
  tab.type("Fold", "Mirror")
  stroke(tab, 5, 20, 25)
  tab.click("Untie")
  stroke(tab, 10, 10, 25)
  draw(tab)

  for column in [5, 15, 45] { expect on_spot(tab, column, 25).has(:brown) }
  for (column, bundle) in [(10, 25), (50, 25), (30, 25), (15, 6)] {
    expect on_spot(tab, column, bundle) == [:white, :white, :white]
  }

  tab.click("Cut the ties")
  expect tab.is_disabled("Cut the ties")
  tab.click("Undo")
  expect tab.is_enabled("Cut the ties")
}

test "the frame goes into the vat, and comes up dyed wherever it wasn't tied" {
  set_time_limit(8m)
  tab = open_workshop()
  tab.type("Fold", "No fold")
  stroke(tab, 5, 20, 25)
  tab.click("Dip in marigold")
  wait(900ms)
  draw(tab)
  expect on_spot(tab, 58, 2).all(seen => seen is :dark | :brown)
  expect on_bench(tab, 90.0, 186.0) is :yellow | :orange

  wait(2s)
  stroke(tab, 30, 50, 8)
  tab.click("Dip in indigo")
  wait(7s)
  tab.click("Cut the ties")
  draw(tab)
  expect on_spot(tab, 12, 25)[1] == :white
  expect on_spot(tab, 40, 8)[1] == :yellow
  expect on_spot(tab, 12, 8)[1] == :green
  expect on_bench(tab, 90.0, 186.0) == :blue
}

test "each jar's button lies over that dye" {
  set_time_limit(8m)
  tab = open_workshop()
  draw(tab)
  for (name, color) in [("marigold", Hue.yellow), ("madder", Hue.red), ("indigo", Hue.blue)] {
    jar = tab.bounding_box("Dip in {name}")
    expect hue(tab.color_at(css("canvas"), jar.x + jar.width / 2.0, jar.y + jar.height * 0.19))
      == color
  }
}

test "a second finger ties nothing" {
  set_time_limit(8m)
  tab = open_workshop()
  tab.type("Fold", "No fold")
  box = tab.bounding_box(css("#skein"))
  tab.finger_down(css("#skein"), box.width * 0.1, box.height * 0.52)
  tab.finger_down(css("#skein"), box.width * 0.9, box.height * 0.52, finger: 2)
  tab.finger_move(css("#skein"), box.width * 0.8, box.height * 0.52, finger: 2)
  tab.finger_up(finger: 2)
  tab.finger_move(css("#skein"), box.width * 0.3, box.height * 0.52)
  tab.finger_up()
  draw(tab)
  expect on_spot(tab, 15, 15).has(:brown)
  for column in [30, 52] { expect on_spot(tab, column, 15) == [:white, :white, :white] }
}

test "the spots that a touch would tie light up under the pointer, and in its mirror image" {
  set_time_limit(8m)
  tab = open_workshop()
  tab.type("Fold", "Mirror")
  (box, canvas) = (tab.bounding_box(css("#skein")), css("canvas"))
  tab.point_at(css("#skein"), box.width * 0.2, box.height * 0.515)
  draw(tab)
  for across in [0.2, 0.5, 0.8] {
    seen = tab.color_at(canvas, box.x + box.width * across, box.y + box.height * 0.515)
    expect (seen.g > seen.r + 20) == (across != 0.5)
  }
}

test "a stroke that goes on after Undo's key is undone apart from the dip before it" {
  set_time_limit(8m)
  tab = open_workshop()
  dip(tab, "madder")
  tab.point_at(css("#skein"), 40.0, 40.0)
  tab.pointer_down()
  tab.press("ctrl+z")
  tab.point_at(css("#skein"), 90.0, 40.0)
  tab.pointer_up()
  expect tab.is_enabled("Cut the ties")

  tab.click("Undo")
  expect tab.is_disabled("Cut the ties") and tab.has_text(css(".caption"), "dip again")
}
