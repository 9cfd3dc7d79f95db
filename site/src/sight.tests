// Ways for a page test to size the window, and to tell what's in sight.
import test_tabs { BoundingBox, BrowserTab, css, open_blank_tab }

// The size, the touch screen and any saved progress are there before the page loads.
pub fn open_sized(
  size: (Int, Int),
  address: Str,
  has_touch: Bool = false,
  progress: Text? = none,
) -> BrowserTab {
  tab = open_blank_tab()
  if has_touch { tab.add_touch_screen() }
  tab.resize(size.0, size.1)
  if progress is not none { tab.store(:local, "progress", progress) }
  tab.visit(address)
  tab
}

pub fn window(size: (Int, Int)) -> BoundingBox {
  BoundingBox { x: 0.0, y: 0.0, width: F64(size.0), height: F64(size.1) }
}

// A browser scrolls by whole pixels, so the top or the bottom may be out by a part of one.
pub fn is_inside(box: BoundingBox, frame: BoundingBox) -> Bool {
  box.x >= frame.x
    and box.x + box.width <= frame.x + frame.width
    and box.y > frame.y - 1.0
    and box.y + box.height < frame.y + frame.height + 1.0
}

pub fn are_inside(tab: BrowserTab, selector: Str, frame: BoundingBox) -> Bool {
  tab.bounding_boxes(css(selector)).all(box => is_inside(box, frame))
}
