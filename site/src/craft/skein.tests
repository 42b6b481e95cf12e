test "a tie keeps out only the baths that it's there for" {
  (always, early, late, open) = (spot_at(0, 0), spot_at(60, 0), spot_at(0, 1), spot_at(60, 31))
  var skein = Skein()
  skein.set_tie(always, true)
  skein.set_tie(early, true)
  skein.dip(:marigold)
  skein.set_tie(early, false)
  skein.set_tie(late, true)
  skein.dip(:indigo)
  skein.cut_ties()

  expect skein.shades[always] == dye.undyed
  expect skein.shades[early] == dye.shade_of([:indigo])
  expect skein.shades[late] == dye.shade_of([:marigold])
  expect skein.shades[open] == dye.shade_of([:marigold, :indigo])
}
