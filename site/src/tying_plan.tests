import codec
import test_tabs { BrowserTab, TestColor, becomes_true, css, open_tab, wait }
import ./book_helpers { choose, keep_at }
import ./craft/dye { Dye, Shade }
import ./craft/patterns { Pattern }
import ./craft/recipe { Picture }
import ./craft/skein
import ./page_helpers { have_teacher_make, dip, open_fine_workshop, open_page, stroke, tie_band }
import ./png_helpers { Png }
import ./scene/colors
import ./screen_helpers { hue }

with test_tabs

// Where things should be on a chart, in pixels. These aren't taken from the code that paints it.
const chart_width = 790
const chart_height = 556
const grid_left = 44
const grid_bottom = 520
const spot_width = 12
const spot_height = 16

// On a download, a step is two lines of words and a chart, with a margin beside and below it.
const margin = 48
const line_height = 40
const step_width = chart_width + margin
const step_height = 2 * line_height + chart_height + margin

// How far below a spot's top a tie's dot shows, and how far the shade does, clear of any dot.
const at_dot = 8
const below_dot = 14

// The color on a step's chart, `up` of the way up a spot.
fn on_chart(tab: BrowserTab, step: Int, column: Int, bundle: Int, up: F64) -> TestColor {
  canvas = css(".step:nth-child({step + 1}) canvas")
  scale = tab.bounding_box(canvas).width / F64(chart_width)
  x = F64(grid_left) + (F64(column) + 0.5) * F64(spot_width)
  y = F64(grid_bottom) - (F64(bundle) + up) * F64(spot_height)
  tab.color_at(canvas, x * scale, y * scale)
}

fn is_tied(tab: BrowserTab, step: Int, column: Int, bundle: Int) -> Bool {
  on_chart(tab, step, column, bundle, 0.5) == ink
}

const ink = TestColor { r: 17, g: 17, b: 17, a: 255 }
const blank = TestColor { r: 255, g: 255, b: 255, a: 255 }

fn downloaded(tab: BrowserTab) -> Png {
  count = tab.downloads().size
  tab.click("Download")
  expect becomes_true(10s, () => tab.downloads().size == count + 1)
  Png.read(tab.downloads()[count].body)
}

// The color `down` pixels below a spot's top. The charts are two abreast, and are found from the
// bottom, since the heading's height depends on the font.
fn on_paper(paper: Png, steps: Int, step: Int, spot: Int, down: Int) -> TestColor {
  steps_below = (steps - 1) / 2 - step / 2
  chart_top = paper.height - steps_below * step_height - margin - chart_height
  chart_left = margin + step % 2 * step_width
  (column, bundle) = (spot % 61, spot / 61)
  paper.color_at(
    chart_left + grid_left + column * spot_width + spot_width / 2,
    chart_top + grid_bottom - (bundle + 1) * spot_height + down,
  )
}

fn dip_times(tab: BrowserTab, jar: Str, times: Int) {
  for _ in 0..times { dip(tab, jar) }
}

fn open_plan(tab: BrowserTab) {
  tab.click("Weave it")
  tab.click("Keep this cloth")
  choose(tab, 177, "Tying plan")
}

// The spots of one bundle, from one column to another.
fn spots_along(bundle: Int, first: Int, last: Int) -> List<Int> {
  List.filled_by(last - first + 1, k => bundle * 61 + first + k)
}

const band = spots_along(16, 10, 40)

fn is_shade(seen: TestColor, shade: Shade) -> Bool {
  color = colors.of_shade(shade).to_srgb()
  [(seen.r, color.r), (seen.g, color.g), (seen.b, color.b)].all(
    ((byte, share)) => (F32(byte) - share * 255.0).abs() < 1.0
  )
}

// A step as it should be shown. Its chart is white at the `spared` spots, and elsewhere has been
// through the `earlier` baths.
data Wanted { words: Text, tied: List<Int>, earlier: List<Dye> = [], spared: List<Int> = [] }

fn Wanted.shade_at(self, spot: Int) -> Shade {
  if @spared.has(spot) { dye.undyed } else { dye.shade_of(@earlier) }
}

// Checks the open plan and its download. The page is slow to read, so only some of its spots are.
fn expect_plan(tab: BrowserTab, baths: Int, steps: [Wanted]) {
  expect tab.has_text(css(".summary"), "Take a white skein through {baths} baths,")
  expect tab.texts(css(".step")) == steps.map(step => step.words)
  expect tab.count(css(".step canvas")) == steps.size
  paper = downloaded(tab)
  for at, step in steps {
    for spot in 0..skein.spot_count {
      expect (on_paper(paper, steps.size, at, spot, at_dot) == ink) == step.tied.has(spot)
      expect is_shade(on_paper(paper, steps.size, at, spot, below_dot), step.shade_at(spot))
    }

    for (column, bundle) in [(9, 16), (10, 16), (30, 16), (40, 16), (41, 16), (19, 5), (20, 5)] {
      spot = bundle * 61 + column
      expect is_tied(tab, at, column, bundle) == step.tied.has(spot)
      expect is_shade(on_chart(tab, at, column, bundle, 0.1), step.shade_at(spot))
    }
  }

  // There's no room for another row above those charts, and nothing is beside an odd one.
  expect paper.width == margin + 2 * step_width
  expect paper.height - steps.size.ceil_div(2) * step_height < 10 * line_height
  if steps.size % 2 == 1 {
    expect on_paper(paper, steps.size, steps.size, 0, below_dot) == blank
  }
}

test "three dips with the same ties are one step" {
  set_time_limit(8m)
  tab = open_fine_workshop()
  tie_band(tab)
  dip_times(tab, "indigo", 3)
  open_plan(tab)
  expect_plan(tab, 3, [Wanted { words: "1. Indigo, 3 dips Tie 31 spots.", tied: band }])
}

test "a step's chart has all the dips of the step before, and its counts are since then" {
  set_time_limit(8m)
  tab = open_fine_workshop()
  tie_band(tab)
  dip_times(tab, "madder", 2)
  tab.click("Cut the ties")
  stroke(tab, 10, 19, 5)
  dip_times(tab, "indigo", 2)
  open_plan(tab)
  expect_plan(tab, 4, [
    Wanted { words: "1. Madder, 2 dips Tie 31 spots.", tied: band },
    Wanted {
      words: "2. Indigo, 2 dips Tie 10 spots, and untie 31.",
      tied: spots_along(5, 10, 19),
      earlier: [:madder, :madder],
      spared: band,
    },
  ])
}

// A step that leaves the band tied, as it has been from the start.
fn band_stays(heading: Str, earlier: [Dye]) -> Wanted {
  Wanted { words: "{heading} Nothing to tie or untie.", tied: band, earlier, spared: band }
}

test "a dye's dips are one step even if another dye came between them" {
  set_time_limit(8m)
  tab = open_fine_workshop()
  tie_band(tab)
  for jar in ["indigo", "marigold", "indigo"] { dip(tab, jar) }
  open_plan(tab)
  expect_plan(tab, 3, [
    Wanted { words: "1. Marigold Tie 31 spots.", tied: band },
    band_stays("2. Indigo, 2 dips", [:marigold]),
  ])
}

test "a single spot is tied and untied, and a fourth dip isn't counted" {
  set_time_limit(8m)
  tab = open_fine_workshop()
  stroke(tab, 30, 30, 16)
  dip(tab, "madder")
  tab.click("Cut the ties")
  dip_times(tab, "walnut", 4)
  open_plan(tab)
  spot = spots_along(16, 30, 30)
  expect_plan(tab, 4, [
    Wanted { words: "1. Madder Tie 1 spot.", tied: spot },
    Wanted { words: "2. Walnut, 3 dips Untie 1 spot.", tied: [], earlier: [:madder], spared: spot },
  ])
}

test "twelve baths with the same ties are four steps" {
  set_time_limit(8m)
  tab = open_fine_workshop()
  tie_band(tab)
  for jar in Dye.all { dip_times(tab, jar.name, 3) }
  open_plan(tab)
  baths = Dye.all.flat_map(jar => List.filled(3, jar))
  expect_plan(tab, 12, [
    Wanted { words: "1. Marigold, 3 dips Tie 31 spots.", tied: band },
    band_stays("2. Madder, 3 dips", baths[..3]),
    band_stays("3. Indigo, 3 dips", baths[..6]),
    band_stays("4. Walnut, 3 dips", baths[..9]),
  ])
}

test "a skein that was never tied has nothing to tie or untie" {
  set_time_limit(8m)
  tab = open_fine_workshop()
  dip_times(tab, "indigo", 2)
  open_plan(tab)
  expect_plan(tab, 2, [Wanted { words: "1. Indigo, 2 dips Nothing to tie or untie.", tied: [] }])
}

test "a dye has a second step if its ties change between dips" {
  set_time_limit(8m)
  tab = open_fine_workshop()
  dip_times(tab, "indigo", 2)
  tie_band(tab)
  dip(tab, "indigo")
  open_plan(tab)
  expect_plan(tab, 3, [
    Wanted { words: "1. Indigo, 2 dips Nothing to tie or untie.", tied: [] },
    Wanted { words: "2. Indigo Tie 31 spots.", tied: band, earlier: [:indigo, :indigo] },
  ])
}

// Leaves one sample in the book, written as it was when a plan had a step for each bath.
fn store_sample(tab: BrowserTab, picture: Picture) {
  before = `{"number":1,"name":"Untitled","sample":{"picture":{"shades":"`
  tab.store(:unsent, "sample/old", before + codec.base64(picture.shades) + `"},"width":177}}`)
  tab.reload()
}

// The pixels of the heading and the instruction, on a download that has one step.
fn painted_words(paper: Png) -> (List<u8>, List<u8>) {
  (top, line) = ((paper.height - step_height) * paper.width * 4, line_height * paper.width * 4)
  (paper.pixels[top..top + line], paper.pixels[top + line..top + 2 * line])
}

test "the words on a download differ just where those on the page do" {
  set_time_limit(8m)
  tab = open_tab("/")
  var shown = List<(List<Text>, List<Text>)>(), painted = List<(List<u8>, List<u8>)>()
  for (dips, white_columns) in [(2, 0), (3, 0), (3, 1)] {
    blue = dye.shade_of(List.filled(dips, Dye.indigo))
    store_sample(tab, Picture.paint((column, _) => if column < white_columns {
      dye.undyed
    } else {
      blue
    }))

    choose(tab, 177, "Tying plan")
    shown.push((tab.texts(css(".step h3")), tab.texts(css(".step p"))))
    painted.push(painted_words(downloaded(tab)))
  }

  expect shown[0].0 != shown[1].0 and shown[1].0 == shown[2].0
  expect painted[0].0 != painted[1].0 and painted[1].0 == painted[2].0
  expect shown[0].1 == shown[1].1 and shown[1].1 != shown[2].1
  expect painted[0].1 == painted[1].1 and painted[1].1 != painted[2].1
}

test "stars that were kept when a plan had a step for each bath have the same three charts" {
  set_time_limit(8m)
  tab = open_tab("/")
  store_sample(tab, Pattern.stars.picture(0))
  choose(tab, 177, "Tying plan")
  expect tab.texts(css(".step")) == [
    "1. Marigold Tie 1,645 spots.",
    "2. Madder Tie 307 spots, and untie 1,097.",
    "3. Indigo Tie 513 spots, and untie 172.",
  ]

  expect_charts(downloaded(tab), :stars, [:marigold, :madder, :indigo])
}

test "the stars' plan has three baths, and Escape goes back to the book" {
  set_time_limit(8m)
  tab = open_tab("/")
  tab.click("Keep this cloth")
  choose(tab, 177, "Tying plan")
  expect tab.is_visible("Tying plan: Untitled") and tab.has_text(css(".summary"), "177 ends wide")
  expect tab.texts(css(".step")) == [
    "1. Marigold Tie 1,645 spots.",
    "2. Madder Tie 307 spots, and untie 1,097.",
    "3. Indigo Tie 513 spots, and untie 172.",
  ]

  tab.press("escape")
  expect tab.count(css(".step")) == 0 and tab.is_focused("Tying plan")
}

test "a plan goes by the finished shades, and not by the order that they were dyed in" {
  set_time_limit(8m)
  tab = open_fine_workshop()
  tie_band(tab)
  dip(tab, "indigo")
  stroke(tab, 10, 19, 5)
  dip(tab, "indigo")
  tab.click("Cut the ties")
  dip(tab, "marigold")
  open_plan(tab)
  expect tab.texts(css(".step")) == [
    "1. Marigold Nothing to tie or untie.",
    "2. Indigo Tie 31 spots.",
    "3. Indigo Tie 10 spots.",
  ]

  for (bundle, last) in [(16, 40), (5, 19)] {
    expect [9, 10, last, last + 1].map(column => is_tied(tab, 2, column, bundle))
      == [false, true, true, false]
    expect not is_tied(tab, 2, 10, bundle - 1) and not is_tied(tab, 2, 10, bundle + 1)
  }

  expect not is_tied(tab, 0, 10, 16) and is_tied(tab, 1, 10, 16) and not is_tied(tab, 1, 10, 5)

  // The colors so far show round the ties.
  expect [0, 1, 2].map(step => hue(on_chart(tab, step, 10, 5, 0.1))) == [:white, :yellow, :green]
  expect hue(on_chart(tab, 2, 10, 16, 0.1)) == :yellow

  paper = downloaded(tab)
  spots = List.filled_by(skein.spot_count, spot => spot)
  expect spots.filter(spot => on_paper(paper, 3, 2, spot, at_dot) == ink)
    == spots_along(5, 10, 19) + band
}

fn expect_charts(paper: Png, pattern: Pattern, baths: [Dye]) {
  expect paper.color_at(0, 0) == blank
  for spot, wanted in pattern.picture(0).shades {
    var shade = dye.undyed
    for at, bath in baths {
      expect is_shade(on_paper(paper, baths.size, at, spot, below_dot), shade)
      if on_paper(paper, baths.size, at, spot, at_dot) != ink { shade = dye.dipped(shade, bath) }
    }

    expect shade == wanted
  }
}

test "the stars and the fish can be dyed from their downloads, which show the colors on the way" {
  set_time_limit(8m)
  tab = open_page()
  tab.click("Wider")
  tab.click("Keep this cloth")
  have_teacher_make(tab, "Fish")
  tab.click("Keep this cloth")
  choose(tab, 178, "Tying plan")
  expect_charts(downloaded(tab), :stars, [:marigold, :madder, :indigo])
  expect tab.downloads()[0].name == "Tying plan for Untitled at 178.png"
  for control in ["Back to the book", "Close"] { tab.click(control) }

  choose(tab, 177, "Tying plan")
  expect tab.texts(css(".step")).last() == "4. Indigo Tie 146 spots."
  expect_charts(downloaded(tab), :fish, [:marigold, :madder, :indigo, :indigo])
}

test "a white skein needs no dyeing" {
  set_time_limit(8m)
  tab = open_tab("/")
  for control in ["New skein", "Weave it", "Keep this cloth"] { tab.click(control) }
  choose(tab, 177, "Tying plan")
  expect tab.has_text(css(".summary"), "needs no dyeing") and tab.count(css(".step")) == 0
  expect downloaded(tab).height < chart_height
}

// A slanting line across the only sample's swatch, and what its plan says.
fn look_at_sample(tab: BrowserTab) -> (List<TestColor>, List<Text>) {
  tab.click("Sample book")
  line = List.filled_by(20, k => tab.color_at(css("article canvas"), F64(k) * 9.0, F64(k) * 6.0))
  tab.click("Tying plan")
  steps = tab.texts(css(".step"))
  tab.click("Back to the book")
  tab.click("Close")
  (line, steps)
}

test "more dyeing on the frame changes neither a sample's swatch nor its plan" {
  set_time_limit(8m)
  tab = open_page()
  have_teacher_make(tab, "Wells")
  for control in ["New skein", "Dip in madder", "Keep this cloth"] { tab.click(control) }
  (line, steps) = look_at_sample(tab)
  expect line.map(hue).has(:blue) and line.map(hue).has(:white)
  expect steps == ["1. Indigo Tie 370 spots.", "2. Indigo Tie 141 spots."]

  wait(3s)
  choose(tab, 177, "Put on the frame")
  dip(tab, "walnut")
  tab.click("Weave it")
  expect look_at_sample(tab) == (line, steps)
}

test "the book and a plan fit a phone, even with a long name" {
  set_time_limit(8m)
  tab = open_tab("/")
  tab.type("Width", "237")
  tab.click("Keep this cloth")
  wait(6s)
  tab.click("Sample book")
  tab.paste("Name", "W".repeat(80))
  for width in [390, 320] {
    tab.resize(width, 800)
    for control in ["Tying plan", "Remove"] {
      tab.click(control)
      expect not tab.overflows_horizontally(css("html, dialog, article"))
      expect tab.bounding_boxes(css("dialog")).all(box => 0.0 <= box.x <= F64(width) - box.width)
      tab.press("escape")
    }
  }
}

test "a blank name is Untitled on a plan and its file, and a long one is cut short only on the file" {
  set_time_limit(8m)
  tab = open_tab("/")
  keep_at(tab, 132)
  tab.click("Sample book")
  for at, (name, title, on_file) in [
    ("   ", "Untitled", "Untitled"),
    ("W".repeat(130), "W".repeat(130), "W".repeat(120)),
  ] {
    tab.type("Name", name)
    tab.click("Tying plan")
    expect tab.texts(css("#plan-title")) == ["Tying plan: {title}"]
    _ = downloaded(tab)
    expect tab.downloads()[at].name == "Tying plan for {on_file} at 132.png"
    tab.click("Back to the book")
  }
}
