// What the screen says about a link that has been copied.
import test_tabs { BrowserTab, css, wait }
import ./friends/samples { copied_path, hens_first_link }
import ./helpers { SilentSpeaker }
import ./setter/filling { hens_first_draft }
import ./speaker { Speaker }

with test_tabs, Speaker = SilentSpeaker {}

fn says_copied(tab: BrowserTab) -> Bool { tab.screen().contains("Copied") }

// If anything is in the way, `point_at` fails, or scrolls to get round it.
fn expect_in_sight(tab: BrowserTab, size: (Int, Int), target: Str) {
  box = tab.bounding_box(target)
  expect box.x >= 0.0 and box.x + box.width <= F64(size.0)
  expect box.y >= 0.0 and box.y + box.height <= F64(size.1)
  for x in [6.0, box.width / 2.0, box.width - 6.0] {
    for y in [4.0, box.height - 4.0] { tab.point_at(target, x, y) }
  }

  expect tab.bounding_box(target) == box
}

test "a copy hides neither the button nor the verdict, and isn't spoken of once par changes" {
  set_time_limit(120s)
  size = each((1366, 650), (1280, 800))
  tab = hens_first_draft()
  tab.resize(size.0, size.1)
  tab.click("Cast the spell")
  tab.click("Copy puzzle link")
  wait(500ms)
  expect says_copied(tab)
  expect_in_sight(tab, size, "Copy puzzle link")
  expect_in_sight(tab, size, css("#verdict > p"))

  tab.type("Par", "3")
  expect not says_copied(tab)
  tab.click("Copy puzzle link")
  expect copied_path(tab) == hens_first_link(3) and says_copied(tab)
  tab.click("Add pig to the charm")
  expect not tab.is_visible("Copy puzzle link") and not says_copied(tab)
}
