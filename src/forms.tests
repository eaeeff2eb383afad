// Helpers for the scenes that fill in the teacher's forms.
import test_tabs { BrowserTab, css }

pub const consent_box = "Go ahead, and take back those minutes"

pub fn add_dates(tab: BrowserTab, button: Str, name: Str, first: Str, last: Str) {
  tab.click(button)
  tab.type("Name", name)
  tab.type("First day", first)
  tab.type("Last day", last)
  tab.click("Add")
}

// The question has to be just above the box, and the box clear.
pub fn expect_question(tab: BrowserTab, lessons: Int, minutes: Int) {
  noun = if lessons == 1 { "lesson" } else { "lessons" }
  expect tab.texts(css("p:has(+ label > [type=checkbox])"))
    == ["This would remove {lessons} released or canceled {noun}, which earned {minutes} minutes."]
  expect not tab.is_checked(consent_box) and tab.count(css(".form-error")) == 0
}
