// What the cloth looks like from close up. A place on it is x, in ends from its left edge, and an
// age, in rows back from the top of the newest.
import math { pi }
import shading { Rgb, Rgba, floor, fract, mix, noise, saturate, sin, smoothstep, srgb, vec2 }
import ./cloth_map { ClothMap, MappedRow, Ring }
import ./stage { coverage }

// In ends. With three rows to a bundle, this makes a spot 3 wide and 4 high.
pub const row_height: F32 = 4.0 / 3.0

const warp_color: Rgb = srgb(0x8a7258)

// The warp where nothing is woven, drawn with a thread for every `spacing` ends.
pub fn bare_warp(at: shading.Vec2, spacing: F32, pixel: F32) -> Rgba {
  end = floor(at.x / spacing)
  wander = (noise(vec2(end * 3.0, at.y * 0.02)) - 0.5) * 0.2
  off_center = (fract(at.x / spacing) - 0.5 + wander).abs()
  shine = 0.5 + noise(vec2(end * 5.0, at.y * 0.015)) * 0.8
  (warp_color * shine).with_alpha(coverage((off_center - 0.15) * spacing, pixel))
}

// `pixel` is how many ends a pixel covers.
pub fn color_at(map: ClothMap, ring: Ring, x: F32, age: F32, pixel: F32) -> Rgba {
  row = map.row(ring, age)
  if row.width == 0.0 { return shading.transparent }
  if 0.0 <= x <= row.width { return body(map, row, x, fract(age), pixel).opaque() }

  // A turn joins its own row to the next, so it's found from either of them.
  side: F32 = if x < 0.0 { -1.0 } else { 1.0 }
  beyond = if x < 0.0 { -x } else { x - row.width }
  if row.heading == side {
    turn(map, row, beyond, fract(age), pixel)
  } else {
    turn(map, map.row(ring, age + 1.0), beyond, fract(age) - 1.0, pixel)
  }
}

// `down` runs from 0.0 to 1.0 across the thread.
fn body(map: ClothMap, row: MappedRow, x: F32, down: F32, pixel: F32) -> Rgb {
  seed = F32(row.slot)

  // Each fiber has wicked the dye a little more or less far than its neighbors.
  fiber = noise(vec2(x * 0.35, seed * 7.0 + down * 3.0)) - 0.5
  dyed = softened(map, row, x + fiber * 2.0)
  slub = 0.8 + 0.36 * noise(vec2(x * 0.045, seed * 3.0)) + fiber * 0.14

  // The weft goes over one end and under the next. Detail fades out before it's small enough to
  // shimmer.
  over = sin((x + seed) * pi)
  roundness = mix(0.84, 0.5 + 0.56 * sin(down * pi), smoothstep(0.9, 0.25, pixel))
  crimp = 1.0 + over * 0.16 * smoothstep(1.0, 0.35, pixel)
  warp_shows = coverage((fract(x) - 0.5).abs() - 0.17, pixel) * smoothstep(0.0, -0.3, over)
  (dyed * (slub * crimp)).mix(warp_color * 1.2, warp_shows * smoothstep(0.45, 0.1, pixel))
    * roundness
}

// The row's color, blurred along the thread by about two ends each way. The square roots keep a
// pale stretch from outshining the dye beside it.
fn softened(map: ClothMap, row: MappedRow, x: F32) -> Rgb {
  var sum = shading.black
  for k in 0..4 {
    center = floor(x - 1.5) + F32(k) + 0.5
    sum += map.cell(row, center).map(shading.sqrt) * (0.5 - (center - x).abs() * 0.25)
  }

  sum * sum
}

// A hairpin of thread. `below` is from 0.0 to 1.0 on the half that leaves the row, and from 0.0 to
// -1.0 on the half that goes into the next.
fn turn(map: ClothMap, row: MappedRow, beyond: F32, below: F32, pixel: F32) -> Rgba {
  if row.width == 0.0 { return shading.transparent }
  straight = max(row.turn * 0.5 - 0.9, 0.0)
  from_crease = vec2(max(beyond - straight, 0.0) / row_height, below).length()
  along = if below > 0.0 { beyond } else { row.turn - beyond }
  roundness = 0.5 + 0.5 * sin(saturate(from_crease) * pi)
  (map.turn_cell(row, along) * roundness).with_alpha(
    coverage((from_crease - 0.95) * row_height, pixel)
  )
}
