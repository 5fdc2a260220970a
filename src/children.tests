import test_tabs { css }
import server/scenarios
import ./account { signed_in }
import ./main { play }
import ./rooms

with scenarios

test "a director enrolls a child, who later moves up a room and leaves" with test_tabs {
  play(() => {
    director = signed_in("admin")
    for name in ["Acorns", "Oaks"] { _ = director.send(Server.rooms.add(name)) }
    tab = director.open_tab("/children")
    tab.click("Enroll a child")
    tab.type("Name", "Mia Chen")
    tab.click("Enroll")
    expect tab.texts(css("h1")) == ["Mia Chen"]
    tab.click("Children")
    expect tab.texts(css("tbody td")) == ["Mia Chen", "Acorns", "None yet", "Enrolled"]

    tab.click("Mia Chen")
    tab.type("Room", "Oaks")
    tab.click("Enrolled")
    tab.click("Save")
    tab.click("Children")
    expect tab.texts(css("tbody td")) == ["Mia Chen", "Oaks", "None yet", "Left"]
  })
}

test "a child can't be put in a room that doesn't exist" {
  play(() => {
    expect signed_in("admin").send(Server.children.enroll("Mia", "attic")) fails e
      and e.message == "There's no such room."
  })
}
