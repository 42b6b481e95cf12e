import ./dye { Dye, Shade }
import ./patterns { Pattern }

fn wording(picture: Picture) -> List<Text> {
  plan = steps(picture)
  List.filled_by(plan.size, at => "{plan[at].heading(at + 1)}. {plan[at].instruction()}")
}

expect wording(Pattern.stars.picture(0)) == [
  "1. Marigold. Tie 1,645 spots.",
  "2. Madder. Tie 307 spots, and untie 1,097.",
  "3. Indigo. Tie 513 spots, and untie 172.",
]

expect wording(Pattern.fish.picture(0)) == [
  "1. Marigold. Tie 1,563 spots.",
  "2. Madder. Tie 57 spots.",
  "3. Indigo. Tie 332 spots, and untie 1,255.",
  "4. Indigo. Tie 146 spots.",
]

expect wording(Pattern.wells.picture(0))
  == ["1. Indigo. Tie 370 spots.", "2. Indigo. Tie 141 spots."]

expect wording(Picture.paint((_, _) => dye.undyed)) == []

test "one dark spot is enough for three baths" {
  picture = Picture.paint((column, bundle) => {
    dye.shade_of(List.filled(if bundle == 0 and column < 2 { 3 - column } else { 1 }, Dye.walnut))
  })

  expect wording(picture) == [
    "1. Walnut. Nothing to tie or untie.",
    "2. Walnut. Tie 1,950 spots.",
    "3. Walnut. Tie 1 spot.",
  ]
}

// The first column has `few` dips of indigo, and the rest have three.
fn deep_blue_but(few: Int) -> Picture {
  Picture.paint((column, _) => {
    dye.shade_of(List.filled(if column == 0 { few } else { 3 }, Dye.indigo))
  })
}

test "a dye's dips share a step for as long as the ties stay the same" {
  expect [0, 1, 2, 3].map(few => wording(deep_blue_but(few))) == [
    ["1. Indigo, 3 dips. Tie 32 spots."],
    ["1. Indigo. Nothing to tie or untie.", "2. Indigo, 2 dips. Tie 32 spots."],
    ["1. Indigo, 2 dips. Nothing to tie or untie.", "2. Indigo. Tie 32 spots."],
    ["1. Indigo, 3 dips. Nothing to tie or untie."],
  ]

  for few in 0..=3 {
    expect summary(steps(deep_blue_but(few)), 177)
      .starts_with("Take a white skein through 3 baths,")
  }
}

expect summary(steps(Picture.paint((_, _) => dye.shade_of([:madder]))), 90)
  .starts_with("Take a white skein through 1 bath, cut the ties, and weave it 90 ends wide.")

test "each dye has a step for each depth that it's to reach, in the jars' order" (
  shades: List<Shade>,
) {
  picture = Picture.paint((column, bundle) => shades.get((column + bundle) % 40) else dye.undyed)
  var wanted = List<(Dye, Int)>()
  for color in Dye.all {
    var reached = 0
    for depth in 1..=3 {
      if not picture.shades.any(shade => dye.dips(shade, color) == depth) { continue }
      wanted.push((color, depth - reached))
      reached = depth
    }
  }

  expect steps(picture).map(step => (step.first.color, step.dips)) == wanted
}

fn instruction_for(to_tie: Int, to_untie: Int) -> Text {
  Step {
    first: Bath { color: :indigo, depth: 1 },
    dips: 1,
    chart: Skein(),
    to_tie,
    to_untie,
  }.instruction()
}

expect instruction_for(307, 1097) == "Tie 307 spots, and untie 1,097."
expect instruction_for(1, 1) == "Tie 1 spot, and untie 1."
expect instruction_for(31, 0) == "Tie 31 spots." and instruction_for(1, 0) == "Tie 1 spot."
expect instruction_for(0, 31) == "Untie 31 spots." and instruction_for(0, 1) == "Untie 1 spot."
expect instruction_for(0, 1952) == "Untie 1,952 spots."
expect instruction_for(0, 0) == "Nothing to tie or untie."

test "no instruction has a count of 0" {
  for count in 0..=spot_count {
    for (to_tie, to_untie) in [(count, 0), (0, count), (count, spot_count - count)] {
      expect not instruction_for(to_tie, to_untie).contains(" 0")
    }
  }
}

test "a student who follows the plan sees each chart, and ends with the picture" (
  shades: List<Shade>,
) {
  picture = Picture.paint((column, bundle) => shades.get((column + bundle) % 40) else dye.undyed)
  var work = Skein()
  for step in steps(picture) {
    var tied = 0, untied = 0
    for spot in 0..spot_count {
      if step.chart.ties[spot] == work.ties[spot] { continue }
      if work.ties[spot] { untied += 1 } else { tied += 1 }
      work.set_tie(spot, not work.ties[spot])
    }

    expect work == step.chart and (tied, untied) == (step.to_tie, step.to_untie)
    for _ in 0..step.dips { work.dip(step.first.color) }
  }

  expect work.shades == picture.shades
}
