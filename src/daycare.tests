import test_tabs { open_blank_tab }
import server/scenarios
import ./account { sign_in_by_form, signed_in }
import ./main { play }

test "a director names the daycare, and is offered their own time zone" with scenarios, test_tabs {
  play(() => {
    director = signed_in("admin")
    tab = open_blank_tab()
    tab.set_time_zone("Asia/Tokyo")
    tab.visit("/settings")
    sign_in_by_form(tab, "admin", "a-password")
    tab.type("Name of the daycare", "Little Oaks")
    tab.click("Save")
    expect director.send(Server.daycare.get())
      == Settings { name: "Little Oaks", zone: "Asia/Tokyo" }

    tab.type("Time zone", "new york")
    tab.click("America/New York")
    tab.click("Save")
    expect director.send(Server.daycare.get()).zone == "America/New_York"
  })
}

test "a time zone that doesn't exist is refused" with scenarios {
  play(() => {
    change = Edit.of(Settings(Daycare {}), Settings { name: "Red Dust", zone: "Mars/Olympus" })
    expect signed_in("admin").send(Server.daycare.update(change)) fails e
      and e.message == "Choose a time zone from the list."
  })
}
