import test_tabs { css }
import server/scenarios { wait }
import ./helpers/accounts { invited }
import ./helpers/actions { care_log, correct, enroll, give, tick }
import ./helpers/cast { after_story, evening, ordinary_day }
import ./main { play }
import ./parents

test "staff see what's in each of the day's reports, and who has read it"
    with scenarios, test_tabs {
  play(() => {
    cast = ordinary_day()
    tick(cast.ann, cast.mia)
    cast.add_exception(cast.record(:meal, "15:00", "Pears"), cast.leo, "Had an apple")
    _ = cast.record(:activity, "15:30", "Singing")
    tab = cast.rosa.open_tab("/reports")
    expect tab.texts(css("tbody td")).chunks(6).map(row => row.join(" | ")) == [
      "Leo | Acorns | Since 9:30 AM | 5 | 2 | Waiting for Bo",
      "Mia | Acorns | 8:00 AM – 12:15 PM | 3 | 1 | Ann has read it",
    ]

    cast.set_hours(cast.mia, "09:00", "12:15")
    wait(5s)
    expect tab.is_visible("Changed since Ann read it")

    // In descending order, reports that are waiting come first. One that has changed is among them.
    tick(cast.bo, cast.leo)
    wait(5s)
    for _ in 0..2 { tab.click(css("th button", text: "At home")) }
    expect tab.texts(css(".row-link")) == ["Mia", "Leo"]

    tab.click("Mia")
    expect tab.texts(css(".written")) == ["Painting", "Skipped lunch"]
      and not tab.is_visible("Tick as read")
    tab.back()
    tab.click("Previous day")
    expect tab.is_visible("Nobody was signed in on this day.")
  })
}

test "a report with an injury is first and marked, until a parent has ticked it as it now stands"
    with scenarios, test_tabs {
  play(() => {
    (cast, (cy, cy_id)) = (evening(), invited("Cy"))
    cast.director.send(Server.parents.link(cast.mia, cy_id))
    tick(cast.ann, cast.mia)
    give(cast, cast.mia, "16:00", :injury, "Grazed her knee. Washed it.")
    give(cast, cast.leo, "16:00", :bottle(90))
    (rosa, rows) = (cast.rosa.open_tab("/reports"), css(".row-link, .serious"))
    expect rosa.texts(rows) == ["Mia", "Injury", "Leo"]

    ann = cast.ann.open_tab("/")
    expect ann.texts(css(".serious")) == ["Injury"]
    ann.click("Read Mia's day")
    expect ann.is_visible("This report has changed since you read it.")
    expect ann.texts(css("li:has(.badge.warning) .written")) == ["Grazed her knee. Washed it."]
    ann.click("Tick as read")
    wait(5s)
    expect rosa.texts(rows) == ["Leo", "Mia"]

    correct(cast.rosa, care_log(cast, cast.mia)[0].record, typed => {
      typed.words = "Grazed her elbow."
    })

    wait(5s)
    expect rosa.texts(rows) == ["Mia", "Injury", "Leo"]

    // A tick counts only while it's a parent's.
    tick(cy, cast.mia)
    wait(5s)
    expect rosa.texts(rows) == ["Leo", "Mia"]
    cast.director.send(Server.parents.unlink(cast.mia, cy_id))
    wait(5s)
    expect rosa.texts(rows) == ["Mia", "Injury", "Leo"]
  })
}

test "the list opens with marked reports first and then by name, with no number in a heading"
    with scenarios, test_tabs {
  play(() => {
    cast = evening()
    for name in ["Sam 10", "Zoë", "Sam 2", "Åke", "ben"] {
      id = enroll(cast, name)
      cast.set_hours(id, "08:00", "17:00")
      if name is "Zoë" | "ben" { give(cast, id, "16:00", :medicine, "Drops") }
    }

    tab = cast.rosa.open_tab("/reports")
    expect tab.texts(css(".row-link")) == ["ben", "Zoë", "Åke", "Leo", "Mia", "Sam 2", "Sam 10"]
    expect tab.texts(css("th")) == ["Child", "Room", "Hours", "Entries", "Exceptions", "At home"]
  })
}

test "a child with no parent is listed as having none, and is still marked for an injury"
    with scenarios, test_tabs {
  play(() => {
    cast = after_story()
    cast.director.send(Server.parents.unlink(cast.leo, cast.bo_id))
    give(cast, cast.leo, "10:00", :injury, "Scratch")
    cast.set_hours(enroll(cast, "Kai"), "08:00", "")
    tab = cast.rosa.open_tab("/reports")
    expect tab.texts(css(".row-link, .serious")) == ["Leo", "Injury", "Kai", "Mia"]
    expect tab.texts(css("tbody td:last-child"))
      == ["No parent is linked", "No parent is linked", "Waiting for Ann"]
  })
}
