import test_tabs { css, open_tab }

with test_tabs

test "the sky is blue and the grass is green" {
  tab = open_tab("/")
  sky = tab.color_at(css("canvas"), 600, 60)
  grass = tab.color_at(css("canvas"), 600, 400)
  expect sky.b > sky.r and grass.g > grass.b
}
