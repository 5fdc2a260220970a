// What people do and see on the page.
import test_tabs { BoundingBox, BrowserTab, css, open_blank_tab }

pub fn sign_in_by_form(tab: BrowserTab, name: Str, password: Str) {
  tab.type("Email", "{name}@example.com")
  tab.type("Password", password)
  tab.click("Sign in")
}

// Signs someone in on a touch screen of this size.
pub fn on_touch_screen(name: Str, size: (Int, Int), address: Str) -> BrowserTab {
  tab = open_blank_tab(browser: "{name} {address}")
  tab.add_touch_screen()
  tab.resize(size.0, size.1)
  tab.visit("/")
  sign_in_by_form(tab, name, "a-password")
  tab.visit(address)
  tab
}

// Taps the middle of a part of the window, whatever is there by now.
pub fn tap_spot(tab: BrowserTab, spot: BoundingBox) {
  top = css(if tab.count(css("dialog[open]")) > 0 { "dialog[open]" } else { "html" })
  corner = tab.bounding_box(top)
  (x, y) = (spot.x + spot.width / 2.0, spot.y + spot.height / 2.0)
  tab.finger_down(top, x - corner.x, y - corner.y)
  tab.finger_up()
}

// ## On a room's screen

pub fn hours_shown(tab: BrowserTab) -> List<Text> { tab.texts(css(".roster .who small")) }

pub fn open_hours(tab: BrowserTab, name: Str) {
  tab.click("More for {name}")
  tab.click("Correct hours")
}
