import test_tabs { css, wait }
import ./page_helpers { have_teacher_make, longest_lesson, open_page, open_workshop, stroke }
import ./screen_helpers { draw, on_spot }

with test_tabs

test "the hints lead a student through tying, dipping and weaving" {
  set_time_limit(8m)
  tab = open_workshop()
  expect tab.is_visible("Drag across the skein to tie off what should stay white.")
  stroke(tab, 3, 9, 4)
  expect tab.is_visible("Now choose a jar. What's tied will stay white.")
  tab.click("Dip in walnut")
  expect tab.is_visible("Tie off a color to keep it and dip again, or weave it.")
}

test "a pattern that's asked for is dyed on the frame, and the loom gets that thread's marks" {
  set_time_limit(8m)
  tab = open_workshop()
  tab.click("Fish")
  wait(500ms)
  expect tab.is_visible("Fish: tying off all that should take no marigold.")
  wait(longest_lesson)
  draw(tab)
  expect on_spot(tab, 8, 8)[1] == :white and on_spot(tab, 14, 14)[1] == :yellow
  expect tab.texts(css(".tag")) == ["87", "117", "177"]
}

test "the teacher works until the student touches the loom, and can be asked back" {
  set_time_limit(8m)
  tab = open_page()
  expect tab.is_checked("Let her carry on") and tab.is_disabled("Undo")
  wait(10s)
  expect tab.has_text(css(".caption"), "Stripes: ")
    and tab.has_text(css(".report"), "Drifting: 1 end")
  tab.click("Wider")
  expect not tab.is_checked("Let her carry on") and not tab.has_text(css(".caption"), "Stripes: ")
  tab.click("Let her carry on")
  expect tab.is_visible("The teacher is at work. Take over whenever you like.")
}

test "with reduced motion, the workshop waits to be started" {
  tab = test_tabs.open_blank_tab()
  tab.set_reduced_motion(true)
  tab.visit("/")
  expect tab.is_visible("Weave") and not tab.is_checked("Let her carry on")
}

test "Undo brings back a student's own skein after the teacher has carried on for a while" {
  set_time_limit(8m)
  tab = open_workshop()
  stroke(tab, 3, 9, 4)
  tab.click("Let her carry on")
  wait(15s)
  tab.click("Undo")
  expect tab.is_visible("Now choose a jar. What's tied will stay white.")
  tab.click("Undo")
  expect tab.is_visible("Drag across the skein to tie off what should stay white.")
}

test "each pattern that's asked for is undone by itself" {
  set_time_limit(8m)
  tab = open_workshop()
  for pattern in ["Fish", "Wells"] { have_teacher_make(tab, pattern) }
  tab.click("Undo")
  tab.click("Weave it")
  expect tab.texts(css(".tag")) == ["87", "117", "177"]
}

test "the teacher stands back from a stroke that was under way when she was asked" {
  set_time_limit(8m)
  tab = open_workshop()
  tab.point_at(css("#skein"), 40.0, 40.0)
  tab.pointer_down()
  tab.press_in("Fish", "enter")
  wait(300ms)
  expect tab.has_text(css(".caption"), "Fish: ")
  tab.point_at(css("#skein"), 90.0, 40.0)
  expect tab.is_visible("Now choose a jar. What's tied will stay white.")
}
