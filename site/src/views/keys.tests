// Which tool Delete and the arrow keys act on.
import test_tabs { BrowserTab, css }
import ../geometry/point { point }
import ./helpers { Pointer, on_hammer, open_touch_screen, tools }

with test_tabs

test "after a drag by touch, a key acts on the dragged tool and not on the one tapped before" {
  set_time_limit(120s)
  tab = open_touch_screen()
  Pointer.finger.stroke(tab, css("#board"), on_hammer, on_hammer)
  Pointer.finger.stroke(tab, css("#board"), point(775.0, 480.0), point(698.8, 480.0))
  var expected = tools(tab)
  expect expected[0] == "Mini pump at O28, P28" and expected[16] == "Hammer at B19, B20, C19, C20"
  key = each("delete", "down")
  tab.press(key)
  if key == "delete" { _ = expected.remove(0) }
  expect tools(tab) == expected
  expect tab.is_visible("There's no free place further down.") == (key == "down")
}
