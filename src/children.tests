import test_tabs { css }
import server/scenarios
import ../share/hours { visit, Visit }
import ./attendance
import ./helpers/accounts { signed_in }
import ./helpers/actions { ann_reads, unenroll }
import ./helpers/cast { ordinary_day, today }
import ./main { play }
import ./rooms

with scenarios

test "a director enrolls a child, who later moves up a room and leaves" with test_tabs {
  play(() => {
    director = signed_in("admin")
    for name in ["Acorns", "Oaks"] { _ = director.send(Server.rooms.add(name)) }
    tab = director.open_tab("/children")
    tab.click("Enroll a child")
    tab.type("Name", "Mia Chen")
    tab.click("Enroll")
    expect tab.texts(css("h1")) == ["Mia Chen"]
    tab.click("Children")
    expect tab.texts(css("tbody td")) == ["Mia Chen", "Acorns", "None yet", "Enrolled"]

    tab.click("Mia Chen")
    tab.type("Room", "Oaks")
    tab.click("Enrolled")
    tab.click("Save")
    tab.click("Children")
    expect tab.texts(css("tbody td")) == ["Mia Chen", "Oaks", "None yet", "Left"]
  })
}

test "a child can't be put in a room that doesn't exist" {
  play(() => {
    expect signed_in("admin").send(Server.children.enroll("Mia", "attic")) fails e
      and e.message == "There's no such room."
  })
}

test "the days of a child who has left can still be corrected, and read at home" {
  play(() => {
    cast = ordinary_day()
    unenroll(cast, cast.mia)
    hours: List<Visit> = [visit(cast.acorns, "08:00", "12:15")]
    correction = Edit.of(hours, [visit(cast.acorns, "09:00", "12:15")])
    _ = cast.rosa.send(Server.attendance.correct(cast.mia, today, correction))
    expect ann_reads(cast) == ["Painting", "Skipped lunch"]
  })
}
