import colors
import test_tabs { BrowserTab, css, wait }
import ../paint/color { Color }
import ../paint/eyes { Vision, as_seen, average, chroma, noticeable, plain }
import ./player { color_under, go, open_without_flights, sky_view, wall_row }

with test_tabs

fn open_at(canyon: Int, wall: Int) -> BrowserTab {
  tab = open_without_flights()
  go(tab, 1, canyon)
  tab.click(wall_row(wall))
  wait(5s)
  tab
}

// The rock under each of the question's two dots, averaged over its grain.
fn labeled_rocks(tab: BrowserTab) -> List<Color> {
  tab.bounding_boxes(css(".leader circle")).map(dot => {
    pixels =
      [0.0, 0.25, 0.5, 0.75, 1.0].map(share => color_under(tab, sky_view, dot, across: share))
    average(pixels.map(pixel => Color {
      red: F64(pixel.r),
      green: F64(pixel.g),
      blue: F64(pixel.b),
    }))
  })
}

fn swatch(tab: BrowserTab, kind: Str) -> Color {
  style = tab.attribute(css(".choice .is-{kind}"), "style") else panic("a swatch has a style")
  color =
    colors.parse(style.replace("color:", "").replace(";", "").trim()) else panic("it's a color")
  Color { red: F64(color.red()), green: F64(color.green()), blue: F64(color.blue()) }
}

test "without red or green cones, the Violet Dike is plain to see against the sill" {
  set_time_limit(120s)
  tab = open_at(canyon: 7, wall: 7)
  expect tab.texts(css(".tag")) == ["Slate-blue Sill", "Violet Dike"]
  (rocks, swatches) = (labeled_rocks(tab), [swatch(tab, "sill"), swatch(tab, "dike")])
  for vision in [Vision.no_red, :no_green] {
    seen = rocks.map(rock => as_seen(rock, vision))
    expect seen[0].distance_to(seen[1]) > 2.0 * plain
    for index, color in swatches {
      expect as_seen(color, vision).distance_to(seen[index]) < noticeable * 1.5
      expect as_seen(color, vision).distance_to(seen[1 - index]) > 2.0 * plain
    }
  }
}

test "in shade, the Quartz Fault is white or a neutral pale gray" {
  set_time_limit(120s)
  tab = open_at(canyon: 2, wall: 3)
  expect tab.texts(css(".tag"))[0] == "Quartz Fault"
  quartz = as_seen(labeled_rocks(tab)[0], :ordinary)
  expect chroma(quartz) < noticeable / 2.0 and quartz.x > 0.75
}
