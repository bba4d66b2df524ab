// Follows the example in README.md, press by press.
import test_tabs { BrowserTab, css, open_tab }
import server/scenarios
import ./account { join_by_form, sign_in_by_form }
import ./main { play }

fn presses(tab: BrowserTab, labels: [Str]) {
  for label in labels { tab.click(label) }
}

fn joins_class_as(tab: BrowserTab, name: Str, code: Str) {
  presses(tab, ["Account menu", "Sign out"])
  join_by_form(tab, name)
  tab.type("Class code", code)
  tab.click("Join the class")
}

fn switches_to(tab: BrowserTab, name: Str) {
  presses(tab, ["Account menu", "Sign out"])
  sign_in_by_form(tab, name, "a-password")
}

test "the README's sling is lent, passed on and brought home" with scenarios, test_tabs {
  play(() => {
    tab = open_tab("/")
    join_by_form(tab, "Ann")
    tab.type("Class name", "Buggy Fit")
    presses(tab, ["Start the class", "Class"])
    code = tab.texts(css(".class-code"))[0]
    presses(tab, ["Board", "Lend something"])
    tab.type("What is it?", "Sling")
    presses(tab, ["Slings", "Put it on the board"])

    joins_class_as(tab, "Bo", code)
    presses(tab, ["Sling", "Ask to borrow it", "Send my request"])
    switches_to(tab, "Ann")
    presses(tab, ["Sling", "Say yes to Bo", "Promise it"])
    switches_to(tab, "Bo")
    presses(tab, ["Sling", "I've got it", "Yes, I have it", "Pass it on", "Put it on the board"])

    joins_class_as(tab, "Cy", code)
    presses(tab, ["Sling", "Ask to borrow it", "Send my request"])
    switches_to(tab, "Bo")
    presses(tab, ["Sling", "Say yes to Cy", "Promise it"])
    switches_to(tab, "Cy")
    presses(tab, ["Sling", "I've got it", "Yes, I have it", "Give it back", "Tell Ann"])

    switches_to(tab, "Ann")
    tab.click("Sling")
    expect tab.texts(css(".chain strong")) == ["Lent by you", "Bo", "Cy has it now", "Home to you"]
    presses(tab, ["It's back with me", "Yes, I have it"])
    expect tab.is_visible("At home with you") and tab.is_visible("Earlier trips")
  })
}
