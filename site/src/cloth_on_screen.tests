// Reads the cloth off the screen, and compares it with the thread that was dyed.
import test_tabs { BrowserTab, wait }
import ./craft/skein
import ./craft/thread
import ./page_helpers { choose_tools, dip, open_workshop, stroke }
import ./screen_helpers { Hue, draw, on_loom }

with test_tabs

// The left half of the skein, with a letter for each column. The stripes are narrow and irregular,
// so that a loop has several, and no two loops are alike.
const stripes = "wbygbwwwgybwybbbgwgyyywbgggybwg"

table hue_of(letter: u8) -> Hue {
  'w'  => :white
  'y'  => :yellow
  'b'  => :blue
  else => :green
}

fn hue_along_thread(distance: Int) -> Hue {
  column = thread.spot_under(distance) % skein.columns
  hue_of(stripes[min(column, 60 - column)])
}

fn dye_stripes(tab: BrowserTab) {
  choose_tools(tab, "Fine", "Stripes")
  for (bath, spared) in [("marigold", "wb"), ("indigo", "wy")] {
    for column, letter in stripes.bytes {
      if spared.has(letter) { stroke(tab, column, column, 0) }
    }

    dip(tab, bath)
    tab.click("Cut the ties")
  }
}

const rows_read = 11

// Weaves two rows at 177, two at this width and seven eased ones at 177, and stops halfway through
// the next. The loom weaves five rows a second.
fn drift_and_ease(tab: BrowserTab, width: Int) {
  tab.click("Ease the turns")
  tab.click("Weave it")
  tab.type("Width", "{width}")
  wait(700ms)
  tab.click("Ease the turns")
  tab.click("Weave 177 ends wide")
  wait(1600ms)
  tab.click("Pause")
}

// The height of a row's middle. The one that's being laid is at the fell.
fn height_of(row: Int) -> F64 { 80.0 + F64(rows_read - row) * 4.0 / 3.0 }

// A loop goes out level with its own row, bends, and comes back level with the next.
fn read_loop(tab: BrowserTab, row: Int, width: Int, turn: Int) -> List<Hue> {
  List.filled_by(turn, k => {
    (beyond, y) = if 2 * k + 1 < turn {
      (F64(k) + 0.5, height_of(row))
    } else if 2 * k + 1 == turn {
      (F64(k) + 0.25, (height_of(row) + height_of(row + 1)) / 2.0)
    } else {
      (F64(turn - k) - 0.5, height_of(row + 1))
    }

    on_loom(tab, if row % 2 == 0 { F64(width) + beyond } else { -beyond }, y)
  })
}

// `eased_turns` are those of the last seven rows, worked out by hand.
fn expect_thread_on_screen(drift_width: Int, eased_turns: [Int]) {
  woven = [177, 177, drift_width, drift_width].map(width => (width, 3))
    + eased_turns.map(turn => (177, turn))
  tab = open_workshop()
  dye_stripes(tab)
  drift_and_ease(tab, drift_width)

  // With three pixels for each of the page's, a thread is several pixels thick.
  tab.resize(1100, 700, pixel_ratio: 3.0)
  draw(tab)

  var start = 0
  for row, (width, turn) in woven {
    // The screen blurs a row, so it's read only in the middle of each broad stripe.
    var stripes_read = 0
    for along in 4..width - 4 {
      near = List.filled_by(9, k => hue_along_thread(start + along - 4 + k))
      if near.any(other => other != near[0]) { continue }
      x = if row % 2 == 0 { along } else { width - along }
      expect on_loom(tab, F64(x), height_of(row)) == near[0]
      stripes_read += 1
    }

    expect stripes_read >= 5
    expect read_loop(tab, row, width, turn)
      == List.filled_by(turn, k => hue_along_thread(start + width + k))
    start += width + turn
  }
}

// The widest rows put the thread 120 ends ahead, which is too far to pull in, so the turns are then
// as loose as they can be.
test "the cloth on the screen is the thread in order, along each row and round each loop" {
  set_time_limit(8m)
  expect_thread_on_screen(237, [15, 15, 15, 15, 15, 15, 15])
}

// These put it 6 ends ahead, and a tight turn pulls in two.
test "the cloth on the screen is the thread in order round tightened turns too" {
  set_time_limit(8m)
  expect_thread_on_screen(180, [1, 1, 1, 3, 3, 3, 3])
}
