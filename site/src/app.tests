// The page with no GPU, or with one that the browser takes away.
import test_tabs { css, open_tab, wait }
import ./helpers/pictures { is_white }
import ./helpers/tabs { open_beach }
import ./helpers/viewing { Viewing }

with test_tabs

test "without WebGPU, the page says what it needs" {
  expect open_tab("/").is_visible("This page needs WebGPU.")
}

// A faded title is wholly transparent, though `is_visible` still counts it.
const readable_notice = css(".title:not(.faded) p", text: "This page needs WebGPU.")

test "without WebGPU, pressing F doesn't blank the page" {
  tab = open_tab("/")
  tab.press("f")
  expect tab.is_visible(readable_notice)
}

test "the notice shows for just as long as there's no GPU, however far the camera has zoomed" {
  set_time_limit(20m)
  tab = open_beach()
  wait(100ms)
  for _ in 0..3 {
    tab.lose_gpu(missing_for: 3s)
    wait(2500ms)
    expect tab.is_visible(readable_notice)
    tab.click("Zoom in")
    expect tab.is_visible(readable_notice)
    wait(2s)
    expect not tab.is_visible("This page needs WebGPU.") and tab.count(css(".title.faded")) == 1
  }
}

test "the beach is drawn again after the browser has taken its GPU away for a while" {
  set_time_limit(20m)
  var seen = Viewing()
  seen.look_after(100ms)
  seen.tab.lose_gpu(missing_for: 1s)
  seen.look_after(4400ms)
  expect seen.colors_down(60, 35, 48).count(is_white) >= 2
}
