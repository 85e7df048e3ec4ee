// Follows the steps under "Trying it" in README.md, in one browser.
import test_tabs { BrowserTab, css, open_tab }
import server/scenarios
import ./main { play }
import ./scenes { address_of, join_by_form, sign_in_by_form }

fn sign_out(tab: BrowserTab) {
  tab.click("Account menu")
  tab.click("Sign out")
}

fn joins_and_writes(tab: BrowserTab, name: Str, ticks: [Str]) {
  join_by_form(tab, name)
  tab.click("Write reference for Ann, Harbor")
  for kind in ticks { tab.click(kind) }
  tab.type("Your statement", "From {name}.")
  tab.click("Send statement")
  sign_out(tab)
}

test "the README's example runs as shown" with scenarios, test_tabs {
  set_time_limit(2m)
  play(() => {
    tab = open_tab("/")
    sign_in_by_form(tab, "admin", "a-password")
    tab.click("New scholarship")
    tab.type("Title", "Harbor")
    tab.type("Deadline", "2027-03-31")
    tab.click("Publish")
    sign_out(tab)

    join_by_form(tab, "Ann")
    tab.click("Apply for Harbor")
    for name in ["Eve", "Cal", "Tom"] {
      tab.type("Their name", name)
      tab.type("Their email", address_of(name).lower_ascii())
      tab.click("Send request")
    }

    sign_out(tab)
    joins_and_writes(tab, "Eve", ["Teacher", "Employer"])
    joins_and_writes(tab, "Cal", ["Community member"])

    sign_in_by_form(tab, "ann", "a-password")
    tab.click("Open your file for Harbor")
    expect tab.is_visible("Still missing: Employer or Teacher")
    expect tab.texts(css(".places small")) == ["Eve", "Missing", "Cal"]
    sign_out(tab)

    joins_and_writes(tab, "Tom", ["Teacher"])

    sign_in_by_form(tab, "admin", "a-password")
    tab.click("See the files for Harbor")
    tab.click("Ann")
    expect tab.is_visible("This file is complete")
    expect tab.texts(css(".statement")) == ["From Tom.", "From Eve.", "From Cal."]
    expect tab.texts(css(".letter .badge"))
      == ["Counts as Teacher", "Counts as Employer", "Counts as Community member"]
  })
}
