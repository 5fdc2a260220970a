// Follows the example in README.md, step by step.
import test_tabs { css, open_blank_tab }
import server/scenarios { checkpoint, wait }
import ./helpers/accounts { mailed_code }
import ./helpers/screens { open_hours, sign_in_by_form }
import ./main { play }

with scenarios, test_tabs

// In these zones, a scene starts just after midnight, at 9:00 and at 23:00.
test "the example in README.md goes from an empty daycare to a tick, at any hour" {
  set_time_limit(2m)
  zone = each("America/Anchorage", "UTC", "Pacific/Honolulu")
  play(() => {
    (tab, since) = (open_blank_tab(), checkpoint())
    tab.set_time_zone(zone)
    tab.visit("/")
    sign_in_by_form(tab, "admin", "a-password")

    tab.click("Settings")
    tab.click("Save")
    tab.type("New room", "Acorns")
    tab.click("Add room")

    tab.click("Children")
    tab.click("Enroll a child")
    tab.type("Name", "Mia")
    tab.click("Enroll")
    tab.click("Invite a new parent")
    tab.type("Their name", "Ann")
    tab.type("Their email", "ann@example.com")
    tab.click("Send invitation")

    tab.click("Rooms")
    tab.click("Acorns")
    tab.click("Previous day")
    open_hours(tab, "Mia")
    tab.type("Arrived", "09:00")
    tab.type("Left", "17:00")
    tab.click("Save hours")

    for (words, time) in [("Porridge", "08:30"), ("Pasta", "11:30")] {
      wait(1s)
      tab.type("What happened", words)
      tab.type("Time", time)
      tab.click("Add for the room")
    }

    expect tab.texts(css(".reach")) == ["In 1 report · Director", "In 0 reports · Director"]

    tab.click("Add an exception to the meal at 11:30 AM")
    tab.click(css("dialog fieldset input"))
    tab.type("What their parents will read", "Skipped lunch")
    tab.click("Add exception")

    open_hours(tab, "Mia")
    tab.type("Arrived", "08:00")
    tab.click("Save hours")
    expect tab.texts(css(".reach")) == List.filled(2, "In 1 report · Director")

    ann = open_blank_tab(browser: "private window")
    ann.visit("/reset#{mailed_code("ann", since)}")
    ann.type("Password", "a-password")
    ann.click("Set password")
    ann.click("Sign in with it")
    sign_in_by_form(ann, "ann", "a-password")
    ann.click(css(".earlier a"))
    expect ann.texts(css(".written")) == ["Porridge", "Skipped lunch"]
    ann.click("Tick as read")

    tab.click("Reports")
    tab.click("Previous day")
    expect tab.is_visible("Ann has read it")
  })
}
