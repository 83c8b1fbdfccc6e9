test "each way of working out an area keeps its own rounding" {
  expect flake_area_mm2(130) == 0.013273228961416878
  expect shed_area_mm2(130 * 130, 400) == 0.013273228961416876
  expect load_mm2(130 * 130) == 0.013273228961416875
}
