import test_tabs { BoundingBox, BrowserTab, css, open_tab }
import ../geometry/point { point }
import ../rules/design { Design }
import ../rules/hook { Hook }
import ../testing/readings { shown }
import ../testing/samples { at, bar, bar_design, hung, named }
import ../testing/shapes { box }
import ../testing/steps { open_with }

with test_tabs

const pixels_a_millimeter = 96.0 / 25.4

test "on paper, a silhouette and its peg holes are at full size" {
  tab = open_with([named("File", 2, 1)])
  tab.click("Printout")
  tab.set_printing(true)
  expect not tab.is_visible("Print")

  shape = tab.bounding_box(css(".paper .shape"))
  expect (shape.width / pixels_a_millimeter).is_near(20.0, 0.1)
  expect (shape.height / pixels_a_millimeter).is_near(100.0, 0.1)
  expect (tab.bounding_box(css(".paper .ruler")).width / pixels_a_millimeter).is_near(100.0, 0.1)

  // The pegs are an inch apart, and the tool hangs 10 mm below the middle of the lower one.
  pegs = tab.bounding_boxes(css(".peg"))
  expect (pegs[1].y - pegs[0].y).is_near(96.0, 0.4)
  expect ((shape.y - pegs[1].y - pegs[1].height / 2.0) / pixels_a_millimeter).is_near(10.0, 0.1)
  expect tab.texts(css(".piece text")) == ["File", "B3, C3"]

  // The cross is at the seat, which is the middle of the bar's top edge.
  seat = tab.bounding_box(css(".seat"))
  expect (seat.x + seat.width / 2.0).is_near(shape.x + shape.width / 2.0, 0.4)
  expect (seat.y + seat.height / 2.0).is_near(shape.y, 0.4)
}

test "the sheets and the map show a tool as it hangs, and not as it was drawn" {
  tab = open_with([at(hung(Design { ..bar_design(100, 20), mark: point(10.0, 10.0) }), 2, 1)])
  tab.click("Printout")
  hanging = "M10,-10 10,90 -10,90 -10,-10Z"
  expect tab.attribute(css(".paper .shape"), "d") == hanging
  expect tab.attribute(css(".map .shape"), "d") == hanging
  expect tab.attribute(css(".map g"), "transform") == "translate(63.5,73.5)"
}

test "a long tool comes in two parts, with a line at which to join them" {
  // The first part starts 44.4 mm above the seat and is 229 mm long, and the line is 5 mm short.
  tab = open_with([at(bar(20, 300), 2, 1)])
  tab.click("Printout")
  expect tab.texts(css(".piece .name")).sorted() == ["Bar (1/2)", "Bar (2/2)"]
  expect tab.count(css(".join[d='M-999,179.6H999']")) == 2
  expect tab.is_visible("Full-size silhouettes, on 1 sheet")
}

// A plate that's 300 by 500 mm, with a slot near each end. With its hook and 5 mm all round, it
// runs from -155 to 155 across and from -44.4 to 505 down, which takes three rows of two parts.
fn open_plate() -> BrowserTab {
  slots = [box(130, 20, 170, 40), box(100, 440, 200, 470)]
  tab = open_with([at(hung(Design { ..bar_design(300, 500, hook: :heavy), cutouts: slots }), 9, 0)])
  tab.click("Printout")
  tab
}

// A selector for each piece on the sheets, in the order of their captions.
fn printed_pieces(tab: BrowserTab) -> List<Text> {
  var found = List<Text>()
  for page in 1..=tab.count(css(".paper")) {
    paper = ".paper:nth-of-type({page})"
    for rank in 1..=tab.count(css("{paper} .piece")) {
      found.push("{paper} .piece:nth-of-type({rank})")
    }
  }

  found.sorted_by(piece => tab.texts(css("{piece} .name")))
}

test "each part of a large tool shows its own stretch, with the same join lines as its neighbors" {
  tab = open_plate()
  read_back = printed_pieces(tab).map(piece => {
    caption = tab.texts(css("{piece} text")).join(" ")
    "{caption} | {shown(tab, "{piece} .window", "viewBox")} | {shown(tab, "{piece} .join", "d")}"
  })

  (upper, lower, upright) = ("M-999,179.6H999", "M-999,398.6H999", "M28,-999V999")
  holes = "A10, A11, B10, B11"
  expect read_back == [
    "Bar (1/6) {holes} | -155 -44.4 188 229 | {upper}{upright}",
    "Bar (2/6) {holes} | 23 -44.4 132 229 | {upper}{upright}",
    "Bar (3/6) {holes} | -155 174.6 188 229 | {upper}{lower}{upright}",
    "Bar (4/6) {holes} | 23 174.6 132 229 | {upper}{lower}{upright}",
    "Bar (5/6) {holes} | -155 393.6 188 111.4 | {lower}{upright}",
    "Bar (6/6) {holes} | 23 393.6 132 111.4 | {lower}{upright}",
  ]
}

test "the cut-outs are drawn on every part, on the map and on the board" {
  tab = open_plate()
  hanging = "M-150,0 150,0 150,500 -150,500Z"
    + "M-20,20 20,20 20,40 -20,40Z"
    + "M-50,440 50,440 50,470 -50,470Z"
  expect printed_pieces(tab).map(piece => shown(tab, "{piece} .shape", "d"))
    == List.filled(6, hanging)
  expect shown(tab, ".map .shape", "d") == hanging
  tab.click("Board")
  expect shown(tab, "#board .steel", "d")
    == "M0,0 300,0 300,500 0,500ZM130,20 170,20 170,40 130,40ZM100,440 200,440 200,470 100,470Z"
}

test "on paper, each part is at full size and shifted by just what the parts before it show" {
  tab = open_plate()
  tab.set_printing(true)

  // Where the plate's top left corner is, from that of each piece. The caption takes 11 mm.
  (lefts, tops) = ([5.0, -173.0], [55.4, -163.6, -382.6])
  pieces = printed_pieces(tab)
  expect pieces.size == 6
  for i, piece in pieces {
    trim = tab.bounding_box(css("{piece} .trim"))
    shape = tab.bounding_box(css("{piece} .shape"))
    expect (shape.width / pixels_a_millimeter).is_near(300.0, 0.1)
    expect (shape.height / pixels_a_millimeter).is_near(500.0, 0.1)
    expect ((shape.x - trim.x) / pixels_a_millimeter).is_near(lefts[i % 2], 0.1)
    expect ((shape.y - trim.y) / pixels_a_millimeter).is_near(tops[i / 2], 0.1)
  }
}

test "a part doesn't spill over its caption" {
  tab = open_plate()
  tab.set_printing(true)

  // This step fails if something else is drawn on top.
  for piece in printed_pieces(tab) { tab.point_at(css("{piece} .name"), 30.0, 6.0) }
  expect tab.count(css(".piece")) == 6
}

// Prints a bar that comes in two narrow parts.
fn print_long_bar(name: Str) -> BrowserTab {
  tab = open_with([at(hung(Design { ..bar_design(20, 300), name }), 2, 1)])
  tab.set_printing(true)
  tab
}

fn has_whole_captions(tab: BrowserTab) -> Bool {
  printed_pieces(tab).all(piece => {
    (trim, name) = (tab.bounding_box(css("{piece} .trim")), tab.bounding_box(css("{piece} .name")))
    name.x + name.width <= trim.x + trim.width
  })
}

test "a name in capitals doesn't push a part's number off its caption" {
  expect has_whole_captions(print_long_bar("BOTTOM BRACKET WRENCH"))
}

test "in any letters, a caption fits and keeps as much of the name" {
  set_time_limit(120s)
  (letter, count) = (each("W", "Ж", "工"), each(9, 18, 40))
  tab = print_long_bar(letter.repeat(count))
  kept = if count <= 18 { letter.repeat(count) } else { "{letter.repeat(17)}…" }
  expect tab.texts(css(".piece .name")).sorted() == ["{kept} (1/2)", "{kept} (2/2)"]
  expect has_whole_captions(tab)
}

// The middle of each peg from the seat, in millimeters.
table pegs_by_hand(hook: Hook) -> Str {
  :peg or :j_hook => "0,-35.4 0,-10"
  :heavy          => "-12.7,-35.4 12.7,-35.4 -12.7,-10 12.7,-10"
  :ring           => "-12.7,-10 12.7,-10"
}

fn circles_in(tab: BrowserTab, parent: Str) -> Text {
  List
    .filled_by(tab.count(css("{parent} circle")), i => {
      circle = "{parent} circle:nth-of-type({i + 1})"
      [shown(tab, circle, "cx"), shown(tab, circle, "cy")]
        .map(text => "{(text.to_float() else panic("it's a number")).round_to(3)}")
        .join(",")
    })
    .join(" ")
}

test "every peg of every hook has its circle, on the sheet and on the map" {
  hook = each(Hook.all)
  tab = open_with([named("File", 2, 1, hook: hook)])
  tab.click("Printout")
  expect circles_in(tab, ".window") == pegs_by_hand(hook)
  expect circles_in(tab, ".map g") == pegs_by_hand(hook)
}

test "on paper, the example's pieces are inside their sheets and clear of each other" {
  tab = open_tab("/")
  tab.set_printing(true)
  names = tab.texts(css(".piece .name")).map(name => copy name.cut_text(" (").0)
  expect Set.of(names).size == 20

  // Pieces may touch, so each is taken to be half a pixel smaller all round.
  trims = tab.bounding_boxes(css(".trim")).map(it => {
    BoundingBox { x: it.x + 0.5, y: it.y + 0.5, width: it.width - 1.0, height: it.height - 1.0 }
  })

  papers = tab.bounding_boxes(css(".paper"))
  for i, trim in trims {
    expect not trims[..i].any(other => other.overlaps(trim))
    expect papers.any(paper => {
      paper.x <= trim.x <= paper.x + paper.width - trim.width
        and paper.y <= trim.y <= paper.y + paper.height - trim.height
    })
  }
}

test "nothing is wider than an A4 sheet, since a browser would shrink every page to fit it" {
  tab = open_with([named("W".repeat(40), 2, 1, hook: :heavy)])
  tab.resize(718, 1000)
  tab.set_printing(true)
  expect not tab.overflows_horizontally(css("html"))
}
