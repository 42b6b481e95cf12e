import test_tabs { BrowserTab, css, wait }
import ./craft/patterns { Pattern }
import ./keeping { keep_at, on_sample }
import ./looking { open_page }
import ./saving { indigo_skein, make_indigo_skein, saved_skein }

with test_tabs

// The pointer stays where it is.
fn click_again(tab: BrowserTab) {
  tab.pointer_down()
  tab.pointer_up()
}

test "a double click on a sample's button doesn't tie the skein behind the book" {
  set_time_limit(8m)
  tab = open_page()
  make_indigo_skein(tab)
  for width in 100..104 { keep_at(tab, width) }
  tab.reload()
  tab.click("Fish")
  wait(22s)
  tab.click("Sample book")
  tab.double_click(on_sample(103, "Weave"))
  expect tab.value("Width") == "103" and tab.is_disabled("Cut the ties")
  expect saved_skein(tab) == indigo_skein()

  tab.click("Sample book")
  tab.double_click(on_sample(103, "Put on the frame"))
  expect tab.is_disabled("Cut the ties") and saved_skein(tab) == Pattern.stars.picture(0).dyed()
  wait(1s)
  click_again(tab)
  expect tab.count(css("dialog")) == 0 and tab.is_enabled("Cut the ties")
}
