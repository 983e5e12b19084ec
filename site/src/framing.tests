// What the picture shows, in windows of many shapes.
import test_tabs { BrowserTab, wait }
import ./saving { save }
import ./viewing { drag_finger, open_beach, tally }

with test_tabs

fn settled_picture(tab: BrowserTab) -> List<u8> {
  wait(2s)
  save(tab)
}

test "Show all is enabled after a drag past the dunes, and zooming out gives the view that 0 gives" {
  set_time_limit(30m)
  tab = open_beach(width: 844, height: 390)
  wait(13s)
  tab.click("Pause")
  unmoved = settled_picture(tab)
  expect tab.is_disabled("Show all")
  drag_finger(tab, 400.0, 280.0, 10.0)
  expect settled_picture(tab) != unmoved and tab.is_enabled("Show all")

  for button in ["Zoom in", "Zoom out"] { tab.click(button) }
  expect settled_picture(tab) == unmoved and tab.is_disabled("Show all")
  tab.press("0")
  expect settled_picture(tab) == unmoved and tally(tab)[3] == "3,979"
}
