import test_tabs { css }
import server/scenarios
import ./account { signed_in }
import ./main { play }

test "a director adds and renames rooms, but not two with one name" with scenarios, test_tabs {
  play(() => {
    tab = signed_in("admin").open_tab("/settings")
    for name in ["Acorns", "Oaks", " acorns"] {
      tab.type("New room", name)
      tab.click("Add room")
    }

    expect tab.is_visible("There's already a room with that name.")
    expect tab.texts(css(".rooms li p")) == ["Acorns", "Oaks"]

    tab.click("Rename Oaks")
    tab.type("Name of the room", "Saplings")
    tab.click("Rename")
    expect tab.texts(css(".rooms li p")) == ["Acorns", "Saplings"]
  })
}
