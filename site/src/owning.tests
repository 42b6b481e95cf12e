// Follows whose skein is on the frame, from README.md's words alone, and sees what the page saves.
import random
import test_tabs { BrowserTab, wait }
import ./craft/dye { Dye }
import ./page_helpers { choose_fine_tools, open_page, stroke }
import ./saving_helpers { is_saved_by }

with test_tabs

type Move = ask | stroke | dip | cut_ties | weave | new_skein | undo

// The teacher and Undo come up most, since it's with them that a skein changes hands.
const moves: List<Move> = [
  :ask, :ask, :ask, :stroke, :dip, :cut_ties, :weave, :weave, :new_skein, :undo, :undo, :undo,
]

// Each `number` ties another spot, above those that the teacher reaches, or takes the next jar.
fn make(tab: BrowserTab, move: Move, number: Int) {
  match move {
    :ask => {
      tab.click("Fish")
      wait(400ms)
    }
    :stroke => stroke(tab, number % 60, number % 60, 30 - number / 60)
    :dip => {
      tab.click("Dip in {Dye.all[number % 4].name}")
      wait(2400ms)
    }
    :cut_ties => if tab.is_enabled("Cut the ties") { tab.click("Cut the ties") }
    :weave => tab.click("Weave it")
    :new_skein => tab.click("New skein")
    :undo => if tab.is_enabled("Undo") { tab.click("Undo") }
  }
}

test "however the student and the teacher take turns, just the student's changes are saved" {
  set_time_limit(8m)
  tab = open_page()
  choose_fine_tools(tab)
  var rng = random.new(1), is_students = false, earlier = List<Bool>()
  for number in 0..90 {
    move = moves[rng.below(moves.size)]
    is_change = match move {
      :ask | :stroke | :dip => true
      :cut_ties | :weave => tab.is_enabled("Cut the ties")
      :new_skein => not tab.is_visible("Drag across the skein to tie off what should stay white.")
      :undo => not earlier.is_empty()
    }

    was_students = copy is_students
    if is_change and move != :undo { earlier.push(was_students) }
    is_students = match move {
      :ask => false
      :stroke | :dip | :cut_ties => was_students or is_change
      :weave => was_students
      :new_skein => true
      :undo => earlier.pop() else was_students
    }

    is_due = move == :new_skein or (is_change and (is_students or (move == :undo and was_students)))
    expect is_saved_by(tab, () => make(tab, move, number)) == is_due
  }
}
