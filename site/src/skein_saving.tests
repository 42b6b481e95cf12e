// Which changes to the frame's skein are saved, and which aren't.
import random
import test_tabs { BrowserTab, becomes_true, open_tab, wait }
import ./book_helpers { choose }
import ./craft/dye { Dye }
import ./craft/skein { Skein }
import ./craft/skein_helpers { skein_of }
import ./page_helpers {
  choose_fine_tools, have_teacher_make, indigo_skein, longest_lesson, make_indigo_skein, open_page,
  stroke,
}
import ./saving_helpers { expect_indigo_skein, is_saved_by, saved_skein }

with test_tabs

fn open_with_indigo_skein() -> BrowserTab {
  tab = open_page()
  make_indigo_skein(tab)
  wait(3s)
  tab
}

test "weaving the skein that the teacher is tying saves nothing, and nor does undoing that" {
  set_time_limit(8m)
  tab = open_with_indigo_skein()
  tab.click("Let her carry on")
  wait(5s)
  expect tab.is_enabled("Cut the ties")
  tab.click("Weave it")
  expect tab.is_disabled("Cut the ties") and saved_skein(tab) == indigo_skein()
  tab.click("Undo")
  expect tab.is_enabled("Cut the ties")
  tab.reload()
  expect_indigo_skein(tab)
}

fn catch_her_cutting_the_fish(tab: BrowserTab) {
  tab.click("Fish")
  expect becomes_true(longest_lesson, () => tab.is_visible("Fish: cutting the ties."))
  expect tab.is_enabled("Cut the ties")
}

test "the teacher's fish stay hers if they're woven, and are the student's once she cuts their ties" {
  set_time_limit(8m)
  tab = open_with_indigo_skein()
  catch_her_cutting_the_fish(tab)
  tab.click("Weave it")
  tab.reload()
  expect_indigo_skein(tab)

  catch_her_cutting_the_fish(tab)
  tab.click("Cut the ties")
  tab.reload()
  expect saved_skein(tab) == skein_of(:fish)
}

test "an Undo from the teacher's fish to her flames saves nothing, until a stroke is made on them" {
  set_time_limit(8m)
  tab = open_with_indigo_skein()
  for pattern in ["Flames", "Fish"] { have_teacher_make(tab, pattern) }
  tab.click("Undo")
  expect saved_skein(tab) == indigo_skein()
  stroke(tab, 3, 3, 4)
  tab.reload()
  var stroked = skein_of(:flames)
  stroked.set_tie(4 * 61 + 3, true)
  expect saved_skein(tab) == stroked
}

test "weaving the student's own skein saves it with no ties" {
  set_time_limit(8m)
  tab = open_with_indigo_skein()
  tab.click("Weave it")
  tab.reload()
  var untied = indigo_skein()
  untied.cut_ties()
  expect saved_skein(tab) == untied
}

test "a jar or a stroke saves nothing while the teacher's skein is in the vat" {
  set_time_limit(8m)
  tab = open_page()
  tab.click("Wells")
  wait(2s)
  expect tab.is_disabled("Weave it")
  tab.press("2")
  tab.press("w")
  stroke(tab, 3, 9, 4)
  wait(3s)
  expect saved_skein(tab) is none
  tab.click("Cut the ties")
  expect saved_skein(tab) is some(work) and not work.ties.has(true) and work != Skein()
}

test "a stroke, weaving, Undo and a sample on the frame are each saved" {
  set_time_limit(8m)
  tab = open_tab("/")
  stars = skein_of(:stars)
  tab.click("Keep this cloth")
  expect saved_skein(tab) is none
  choose(tab, 177, "Put on the frame")
  expect saved_skein(tab) == stars
  stroke(tab, 3, 9, 4)
  tied = saved_skein(tab) else panic("the stroke was saved")
  expect tied.shades == stars.shades and tied.ties[4 * 61 + 9]
  tab.click("Weave it")
  expect saved_skein(tab) == stars
  tab.click("Undo")
  expect saved_skein(tab) == tied
}

test "Undo takes back just 50 strokes, and the five before them are saved" {
  set_time_limit(8m)
  tab = open_tab("/")
  tab.click("New skein")
  choose_fine_tools(tab)
  for column in 0..55 { stroke(tab, column, column, 16) }
  for _ in 0..50 {
    expect tab.is_enabled("Undo")
    tab.click("Undo")
  }

  expect tab.is_disabled("Undo")
  tab.reload()
  var five_ties = Skein()
  for column in 0..5 { five_ties.set_tie(16 * 61 + column, true) }
  expect saved_skein(tab) == five_ties and tab.is_enabled("Cut the ties")
}

test "undoing the student's own change to the teacher's flames saves the flames" {
  set_time_limit(8m)
  tab = open_with_indigo_skein()
  have_teacher_make(tab, "Flames")
  stroke(tab, 3, 3, 4)
  tab.click("Undo")
  tab.reload()
  expect saved_skein(tab) == skein_of(:flames) and tab.is_disabled("Cut the ties")
  expect tab.is_disabled("Undo") and not tab.is_checked("Let her carry on")
  tab.click("Weave it")
  expect tab.is_visible("Lined up: 68% of the thread repeats after 360 ends, which is 2 rows.")
}

// ## Taking turns
// This follows whose skein is on the frame, from README.md's words alone.

type Move = ask | stroke | dip | cut_ties | weave | new_skein | undo

// The teacher and Undo come up most, since it's with them that a skein changes hands.
const moves: List<Move> = [
  :ask, :ask, :ask, :stroke, :dip, :cut_ties, :weave, :weave, :new_skein, :undo, :undo, :undo,
]

// Each `number` ties another spot, above those that the teacher reaches, or takes the next jar.
fn make(tab: BrowserTab, move: Move, number: Int) {
  match move {
    :ask => {
      tab.click("Fish")
      wait(400ms)
    }
    :stroke => stroke(tab, number % 60, number % 60, 30 - number / 60)
    :dip => {
      tab.click("Dip in {Dye.all[number % 4].name}")
      wait(2400ms)
    }
    :cut_ties => if tab.is_enabled("Cut the ties") { tab.click("Cut the ties") }
    :weave => tab.click("Weave it")
    :new_skein => tab.click("New skein")
    :undo => if tab.is_enabled("Undo") { tab.click("Undo") }
  }
}

test "however the student and the teacher take turns, just the student's changes are saved" {
  set_time_limit(8m)
  tab = open_page()
  choose_fine_tools(tab)
  var rng = random.new(1), is_students = false, earlier = List<Bool>()
  for number in 0..90 {
    move = moves[rng.below(moves.size)]
    is_change = match move {
      :ask | :stroke | :dip => true
      :cut_ties | :weave => tab.is_enabled("Cut the ties")
      :new_skein => not tab.is_visible("Drag across the skein to tie off what should stay white.")
      :undo => not earlier.is_empty()
    }

    was_students = copy is_students
    if is_change and move != :undo { earlier.push(was_students) }
    is_students = match move {
      :ask => false
      :stroke | :dip | :cut_ties => was_students or is_change
      :weave => was_students
      :new_skein => true
      :undo => earlier.pop() else was_students
    }

    is_due = move == :new_skein or (is_change and (is_students or (move == :undo and was_students)))
    expect is_saved_by(tab, () => make(tab, move, number)) == is_due
  }
}
