// Helpers for tests that look at what the GPU has drawn.
import test_tabs { BrowserTab, TestColor, css, wait }
import ./scene/bench_scene
import ./scene/bolt
import ./scene/loom_scene

pub fn draw(tab: BrowserTab) {
  tab.set_gpu_drawing(true)
  wait(200ms)
  tab.set_gpu_drawing(false)
}

pub type Hue = white | yellow | orange | red | green | blue | purple | brown | dark

// Names a color as a person would, so that a test doesn't depend on the light or the weave.
pub fn hue(color: TestColor) -> Hue {
  TestColor { r, g, b, .. } = color
  if min(r, min(g, b)) > 120 and b * 10 > r * 7 { return :white }
  if r > g * 2 and r > b * 2 and g * 10 < b * 14 { return :red }
  if r > 150 and g * 10 > r * 6 and b * 2 < g { return :yellow }
  if r > 150 and b * 4 < r { return :orange }
  if g * 10 > r * 16 and g > b { return :green }
  if b * 10 > r * 19 and b > g { return :blue }
  if r * 10 > g * 14 and b > r { return :purple }
  if r > 70 and r * 10 > b * 15 { return :brown }
  :dark
}

// Whether it's thread, and not the wall or the wood.
pub fn is_dyed(seen: Hue) -> Bool { seen is not :dark | :brown }

// The color at a point in a stage, whose x runs from `left` to `right` across its element.
fn color_in(tab: BrowserTab, element: Str, left: F32, right: F32, x: F64, y: F64) -> TestColor {
  (box, canvas) = (tab.bounding_box(css(element)), tab.bounding_box(css("canvas")))
  scale = box.width / F64(right - left)
  tab.color_at(
    css("canvas"),
    box.x - canvas.x + (x - F64(left)) * scale,
    box.y - canvas.y + y * scale,
  )
}

pub fn color_on_loom(tab: BrowserTab, x: F64, y: F64) -> TestColor {
  color_in(tab, "#loom", loom_scene.left, loom_scene.right, x, y)
}

pub fn on_loom(tab: BrowserTab, x: F64, y: F64) -> Hue { hue(color_on_loom(tab, x, y)) }

pub fn on_bench(tab: BrowserTab, x: F64, y: F64) -> Hue {
  hue(color_in(tab, "#bench", bench_scene.left, bench_scene.right, x, y))
}

pub fn point_on_loom(tab: BrowserTab, x: F64, y: F64) {
  scale = tab.bounding_box(css("#loom")).width / F64(loom_scene.right - loom_scene.left)
  tab.point_at(css("#loom"), (x - F64(loom_scene.left)) * scale, y * scale)
}

// `age` is in rows.
pub fn on_bolt(tab: BrowserTab, x: F64, age: F64) -> Hue {
  hue(color_in(tab, "#bolt", bolt.left, bolt.right, x, 30.0 + age * 4.0 / 3.0))
}

// The hues along the middle of one spot of the skein.
pub fn on_spot(tab: BrowserTab, column: Int, bundle: Int) -> List<Hue> {
  y = F64(bench_scene.skein_top) + F64(31 - bundle) * 4.0 + 1.8
  [0.6, 1.5, 2.4].map(along => on_bench(tab, F64(column) * 3.0 + along, y))
}
