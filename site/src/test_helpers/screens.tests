// Helpers that open the page on a screen of some size, and say what can be seen there.
import test_tabs { BoundingBox, BrowserTab, css, open_blank_tab }

pub data Screen { width: Int = 1280, height: Int = 800, has_touch: Bool = false }

pub const touch_screen = Screen { has_touch: true }

pub fn Screen.open(self, path: Str) -> BrowserTab {
  tab = open_blank_tab()
  if @has_touch { tab.add_touch_screen() }
  tab.resize(@width, @height)
  tab.visit(path)
  tab
}

// Runs the test twice, since text and buttons are larger on a touch screen than with a mouse.
pub fn open_either_way(path: Str) -> BrowserTab {
  Screen { has_touch: each(false, true) }.open(path)
}

pub fn Screen.box(self) -> BoundingBox {
  BoundingBox { x: 0.0, y: 0.0, width: F64(@width), height: F64(@height) }
}

pub fn is_inside(inner: BoundingBox, outer: BoundingBox) -> Bool {
  // Layout rounds to fractions of a pixel.
  slack = 0.5
  inner.x >= outer.x - slack
    and inner.y >= outer.y - slack
    and inner.x + inner.width <= outer.x + outer.width + slack
    and inner.y + inner.height <= outer.y + outer.height + slack
}

// Whether these words are wholly in view somewhere, without scrolling the page or the card.
pub fn Screen.shows(self, tab: BrowserTab, words: Str) -> Bool {
  target = css("main :is(h2, h3, b, p, span)", showing: words)
  tab.is_visible(target) and tab.bounding_boxes(target).any(box => @has_in_view(tab, box))
}

fn Screen.has_in_view(self, tab: BrowserTab, box: BoundingBox) -> Bool {
  stage = tab.bounding_box(css(".stage"))
  is_on_side_card = box.x >= stage.x + stage.width
  is_inside(box, @box())
    and (not is_on_side_card or is_inside(box, tab.bounding_box(css(".dance-card"))))
}

// Turns the wheel over the card, which scrolls it, or on a narrow screen the whole page.
pub fn scroll_card(tab: BrowserTab, down: F64) { tab.scroll_by(css(".tune"), 0.0, down) }
