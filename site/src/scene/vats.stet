// The trough that the frame is lowered into, and the jars of dye that stand in front of it.
import gpu
import graphics as g
import shading as s { Quad, Rgb, Rgba, Vec2, noise, smoothstep, srgb, vec2 }
import ../craft/dye { Dye }
import ./stage { Stage, coverage }
import ./timber { Beam }

// The middle of the liquid's surface, which is seen from a little above.
pub const surface = vec2(91.5, 181.0)
const half_surface = vec2(101.0, 8.0)

pub table liquor(bath: Dye) -> Rgb {
  :marigold => srgb(0xe8a317)
  :madder   => srgb(0xa81c2c)
  :indigo   => srgb(0x22489a)
  :walnut   => srgb(0x5e3a1a)
}

// `stir` is 0.0 for still liquid, and 1.0 while the frame is going through it.
pub fn draw_liquid(edit pass: g.RenderPass, place: Stage, color: Rgb, stir: F32, time: F32) {
  timber.draw(edit pass, place, [plank(surface.y - 10.0, 4.0, 103.0, timber.dark_teak)])
  area = Quad.rectangle(surface, half_surface * 2.0, 0.0)
  pass.draw_quads(
    gpu.Buffer.of([area]),
    :alpha,
    quad => quad,
    (pixel, _) => {
      at = pixel.position_2d() - surface
      drift = noise(vec2(at.x * 0.05 + time * 0.25, at.y * 0.45 - time * 0.4))
      wake = s.sin(at.y.abs() * 1.9 - time * 9.0 + drift * 7.0) * stir
      glint = smoothstep(0.62, 0.9, drift + wake * 0.25) * 0.16
      depth = 0.3 + 0.7 * smoothstep(-9.0, 2.0, at.y) + wake * 0.2
      (color * (depth * (0.7 + drift * 0.5)) + s.gray(glint)).opaque()
    },
  )
}

pub fn draw_front(edit pass: g.RenderPass, place: Stage, chosen: Dye, time: F32) {
  planks = [F32(3.0), 2.0, 1.0, 0.0].map(k => {
    plank(
      surface.y + 12.0 + k * 11.0,
      5.6 + k * 0.01,
      105.0 - k,
      timber.dark_teak * (1.0 - k * 0.16),
    )
  })

  sides = [F32(-102.5), 102.5].map(x => Beam {
    from: surface + vec2(x, -14.0),
    to: surface + vec2(x * 1.01, 52.0),
    radius: 3.4,
  })

  timber.draw(edit pass, place, planks + sides + [plank(242.5, 6.0, 109.0, timber.dark_teak)])

  jars = Dye.all.map(bath => Jar {
    at: jar_at(bath),
    color: liquor(bath),
    glow: if bath == chosen { 1.0 } else { 0.0 },
  })

  pass.draw_quads(
    gpu.Buffer.of(jars),
    :premultiplied,
    jar => Quad.square(jar.at, 27.0),
    (pixel, jar) => jar.color_at(pixel.position_2d() - jar.at, place.pixel, time),
  )
}

fn plank(y: F32, radius: F32, reach: F32, color: Rgb) -> Beam {
  Beam { from: vec2(surface.x - reach, y), to: vec2(surface.x + reach, y), radius, color }
}

data Jar { at: Vec2, color: Rgb, glow: F32 }

fn jar_at(bath: Dye) -> Vec2 { vec2(surface.x + (F32(Int(bath)) - 1.5) * 48.0, 222.0) }

// A round clay pot, with its dye showing in its mouth and run down its sides.
fn Jar.color_at(self, at: Vec2, pixel: F32, time: F32) -> Rgba {
  belly = at / vec2(20.5, 18.0)
  mouth = (at - vec2(0.0, -15.5)) / vec2(15.5, 6.0)
  outside = min(max((belly.length() - 1.0) * 18.0, at.y - 16.0), (mouth.length() - 1.0) * 7.0)
  covered = coverage(outside, pixel)
  shadow = smoothstep(1.3, 0.8, ((at - vec2(2.0, 3.0)) / vec2(19.0, 17.5)).length()) * 0.7

  run = noise(vec2(belly.x / s.sqrt(max(1.1 - belly.y * belly.y, 0.1)) * 6.0 + @at.x, 0.0))
  stained = smoothstep(0.6, -0.6, at.y + 6.0 - run * run * 16.0)
  clay = srgb(0xb9835a) * (0.85 + noise(vec2(at.x * 0.1, at.y * 1.3)) * 0.25)
  from_light = (belly - vec2(-0.4, -0.3)).length()
  under_lip = 0.45 + 0.55 * smoothstep(1.0, 1.6, mouth.length())
  body = clay.mix(@color, stained) * (max(1.1 - from_light * 0.66, 0.1) * under_lip)
    + s.gray(smoothstep(0.3, 0.0, from_light) * 0.1)

  swirl = noise(mouth * 2.0 + vec2(time * 0.3, @at.x))
  liquid = @color * (0.5 + swirl * 0.6 + mouth.y * 0.35 + @glow * 0.3)
    + s.gray(smoothstep(0.7, 0.9, swirl) * 0.1)
  top = liquid.mix(clay * (1.05 - mouth.x * 0.25), coverage((0.8 - mouth.length()) * 7.0, pixel))
  color = body.mix(top, coverage((mouth.length() - 1.0) * 7.0, pixel))
  (color * covered).with_alpha(s.mix(shadow, 1.0, covered))
}

// Steam rises all the time, and a wet skein drips from `drip_line`.
pub fn draw_steam_and_drips(
  edit pass: g.RenderPass,
  color: Rgb,
  drip_line: F32,
  wetness: F32,
  time: F32,
) {
  var specks = List.filled_by(16, k => {
    age = s.fract(time * 0.13 + s.random(k))
    x = s.random(k + 50) * 170.0 + 6.0 + s.sin(age * 5.0 + F32(k)) * 7.0
    size = 8.0 + age * 16.0
    Speck {
      at: vec2(x, surface.y - age * 46.0),
      size: vec2(size, size),
      color: s.white.with_alpha(age * (1.0 - age).powi(2) * 0.13),
    }
  })

  for k in 0..70 {
    y = drip_line + s.fract(time * 1.7 + s.random(k + 100)).powi(2) * 30.0
    if s.random(k + 200) < wetness and y < surface.y {
      specks.push(Speck {
        at: vec2(s.random(k + 300) * 183.0, y),
        size: vec2(1.1, 2.6),
        color: (color * 1.6).opaque(),
      })
    }
  }

  pass.draw_quads(
    gpu.Buffer.of(specks),
    :alpha,
    speck => Quad.rectangle(speck.at, speck.size * 2.0, 0.0),
    (pixel, speck) => {
      softness = smoothstep(0.5, 0.1, (pixel.uv - vec2(0.5, 0.5)).length())
      speck.color.rgb().with_alpha(speck.color.a * softness)
    },
  )
}

data Speck { at: Vec2, size: Vec2, color: Rgba }
