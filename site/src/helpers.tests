// Ways for a page test to read the page.
import test_tabs { BrowserTab, css }

pub fn field(tab: BrowserTab) -> Text {
  label = tab.attribute(css("svg.field"), "aria-label") else panic("the field has no label")
  label.strip_prefix("In the field: ") else panic("the field's label has another form")
}

pub fn headline(tab: BrowserTab) -> Text { tab.texts(css(".bubble strong")).join("") }
