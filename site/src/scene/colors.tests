fn lightness(shade: Shade) -> F32 { of_shade(shade).r + of_shade(shade).g + of_shade(shade).b }

test "each dip in the same dye is darker than the last" (bath: Dye) {
  steps = List.filled_by(4, count => lightness(dye.shade_of(List.filled(count, bath))))
  expect steps[0] > steps[1] > steps[2] > steps[3]
}
