// Ways to read the picture back, which the page tests share.
import test_tabs { BrowserTab, css, open_tab, wait }

pub fn open_page(address: Str = "/") -> BrowserTab {
  tab = open_tab(address)
  tab.set_frame_rate(20)
  wait(100ms)
  tab
}

// The degrees in an element's transform, which has the form "rotate(N)".
pub fn rotation(tab: BrowserTab, selector: Str) -> F64 {
  transform = tab.attribute(css(selector), "transform") else panic("it has no transform")
  transform.replace("rotate(", "").replace(")", "").to_float() else panic("it isn't a rotation")
}

pub fn wheel_angle(tab: BrowserTab) -> F64 { rotation(tab, ".rear-wheel") }

pub fn is_turning(tab: BrowserTab) -> Bool {
  before = wheel_angle(tab)
  wait(150ms)
  wheel_angle(tab) != before
}

pub fn text_of(tab: BrowserTab, selector: Str) -> Text { tab.texts(css(selector)).join("|") }

// The number that an element's text begins with.
pub fn number_in(tab: BrowserTab, selector: Str) -> F64 {
  text = text_of(tab, selector).replace("%", "")
  (number, _) = text.cut(' ')
  number.to_float() else panic("the text doesn't begin with a number")
}

pub fn choose_peg(tab: BrowserTab, name: Str) { tab.click(css(".peg-name", text: name)) }
