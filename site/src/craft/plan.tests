import ./dye { Dye, Shade }
import ./patterns { Pattern }

fn wording(picture: Picture) -> List<Text> {
  steps(picture).map(step => "{step.title()}. {step.instruction()}")
}

expect wording(Pattern.stars.picture(0)) == [
  "Marigold. Tie 1,645 spots.",
  "Madder. Tie 307 spots, and untie 1,097.",
  "Indigo. Tie 513 spots, and untie 172.",
]

expect wording(Pattern.fish.picture(0)) == [
  "Marigold. Tie 1,563 spots.",
  "Madder. Tie 57 spots.",
  "Indigo. Tie 332 spots, and untie 1,255.",
  "Indigo again. Tie 146 spots.",
]

expect wording(Pattern.wells.picture(0))
  == ["Indigo. Tie 370 spots.", "Indigo again. Tie 141 spots."]

expect wording(Picture.paint((_, _) => dye.undyed)) == []

test "one dark spot is enough for three baths" {
  picture = Picture.paint((column, bundle) => {
    dye.shade_of(List.filled(if bundle == 0 and column < 2 { 3 - column } else { 1 }, Dye.walnut))
  })

  expect wording(picture) == [
    "Walnut. Nothing to tie or untie.",
    "Walnut again. Tie 1,950 spots.",
    "Walnut a third time. Tie 1 spot.",
  ]
}

fn instruction_for(to_tie: Int, to_untie: Int) -> Text {
  Step { bath: Bath { color: :indigo, depth: 1 }, chart: Skein(), to_tie, to_untie }.instruction()
}

expect instruction_for(307, 1097) == "Tie 307 spots, and untie 1,097."
expect instruction_for(1, 1) == "Tie 1 spot, and untie 1."
expect instruction_for(31, 0) == "Tie 31 spots." and instruction_for(1, 0) == "Tie 1 spot."
expect instruction_for(0, 31) == "Untie 31 spots." and instruction_for(0, 1) == "Untie 1 spot."
expect instruction_for(0, 1952) == "Untie 1,952 spots."
expect instruction_for(0, 0) == "Nothing to tie or untie."

test "no instruction has a count of 0" {
  for count in 0..=spot_count {
    for (to_tie, to_untie) in [(count, 0), (0, count), (count, spot_count - count)] {
      expect not instruction_for(to_tie, to_untie).contains(" 0")
    }
  }
}

test "a student who follows the plan sees each chart, and ends with the picture" (
  shades: List<Shade>,
) {
  picture = Picture.paint((column, bundle) => shades.get((column + bundle) % 40) else dye.undyed)
  var work = Skein()
  for step in steps(picture) {
    var tied = 0, untied = 0
    for spot in 0..spot_count {
      if step.chart.ties[spot] == work.ties[spot] { continue }
      if work.ties[spot] { untied += 1 } else { tied += 1 }
      work.set_tie(spot, not work.ties[spot])
    }

    expect work == step.chart and (tied, untied) == (step.to_tie, step.to_untie)
    work.dip(step.bath.color)
  }

  expect work.shades == picture.shades
}
