import test_tabs { css }
import ../geometry/point { point }
import ../rules/board { at, bar, hung }
import ../rules/design { Design }
import ../rules/tool { bar_design }
import ./helpers { named, open_with }

with test_tabs

const pixels_a_millimeter = 96.0 / 25.4

test "on paper, a silhouette and its peg holes are at full size" {
  tab = open_with([named("File", 2, 1)])
  tab.click("Printout")
  tab.set_printing(true)
  expect not tab.is_visible("Print")

  shape = tab.bounding_box(css(".paper .shape"))
  expect (shape.width / pixels_a_millimeter).is_near(20.0, 0.1)
  expect (shape.height / pixels_a_millimeter).is_near(100.0, 0.1)
  expect (tab.bounding_box(css(".paper .ruler")).width / pixels_a_millimeter).is_near(100.0, 0.1)

  // The pegs are an inch apart, and the tool hangs 10 mm below the middle of the lower one.
  pegs = tab.bounding_boxes(css(".peg"))
  expect (pegs[1].y - pegs[0].y).is_near(96.0, 0.4)
  expect ((shape.y - pegs[1].y - pegs[1].height / 2.0) / pixels_a_millimeter).is_near(10.0, 0.1)
  expect tab.texts(css(".piece text")) == ["File", "B3, C3"]
}

test "the sheets and the map show a tool as it hangs, and not as it was drawn" {
  tab = open_with([at(hung(Design { ..bar_design(100, 20), mark: point(10.0, 10.0) }), 2, 1)])
  tab.click("Printout")
  hanging = "M10,-10 10,90 -10,90 -10,-10Z"
  expect tab.attribute(css(".paper .shape"), "d") == hanging
  expect tab.attribute(css(".map .shape"), "d") == hanging
  expect tab.attribute(css(".map g"), "transform") == "translate(63.5,73.5)"
}

test "a long tool comes in two parts, with a line at which to join them" {
  // The first part starts 44.4 mm above the seat and is 229 mm long, and the line is 5 mm short.
  tab = open_with([at(bar(20, 300), 2, 1)])
  tab.click("Printout")
  expect tab.texts(css(".piece .name")).sorted() == ["Bar (1/2)", "Bar (2/2)"]
  expect tab.count(css(".join[d='M-999,179.6H999']")) == 2
  expect tab.is_visible("Full-size silhouettes, on 1 sheet")
}

test "nothing is wider than an A4 sheet, since a browser would shrink every page to fit it" {
  tab = open_with([named("W".repeat(40), 2, 1, hook: :heavy)])
  tab.resize(718, 1000)
  tab.set_printing(true)
  expect not tab.overflows_horizontally(css("html"))
}
