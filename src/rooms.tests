import test_tabs { css }
import server/scenarios
import ../share/hours { visit, Visit }
import ./attendance
import ./entries { NewEntry }
import ./helpers/accounts { signed_in }
import ./helpers/cast { Cast, today, yesterday }
import ./main { play }

test "a director adds and renames rooms, but not two with one name" with scenarios, test_tabs {
  play(() => {
    tab = signed_in("admin").open_tab("/settings")
    for name in ["Acorns", "Oaks", " acorns"] {
      tab.type("New room", name)
      tab.click("Add room")
    }

    expect tab.is_visible("There's already a room with that name.")
    expect tab.texts(css(".rooms li p")) == ["Acorns", "Oaks"]

    tab.click("Rename Oaks")
    tab.type("Name of the room", "Saplings")
    tab.click("Rename")
    expect tab.texts(css(".rooms li p")) == ["Acorns", "Saplings"]
  })
}

test "a room can be removed only if it has no children, visits or entries"
    with scenarios, test_tabs {
  play(() => {
    Cast { director, mia, oaks, .. } = Cast()
    (garden, _) =
      (director.send(Server.rooms.add("Garden")), director.send(Server.rooms.add("Spare")))
    _ = director.send(Server.entries.add(garden, today, NewEntry {
      time: none,
      until: none,
      text: "Picnic",
    }))

    _ = director.send(Server.attendance.correct(mia, yesterday, Edit.of(List<Visit>(), [
      visit(oaks, "09:00", "10:00"),
    ])))
    tab = director.open_tab("/settings")
    for name in ["Acorns", "Oaks", "Garden"] {
      tab.click("Remove {name}")
      expect tab.has_text(css("body"), "{name} has children or past reports")
    }

    tab.click("Remove Spare")
    expect tab.texts(css(".rooms li p")) == ["Acorns", "Oaks", "Garden"]
  })
}
