import test_tabs { css }
import server/scenarios { kill, start, wait }
import ../share/hours { at }
import ./children
import ./helpers/actions { enroll }
import ./helpers/cast { Cast, today, yesterday }
import ./main { play }

with scenarios

test "an entry can be written for an earlier day, but not for a time that's still to come" {
  play(() => {
    Cast { rosa, acorns, .. } = Cast()
    mistakes: List<(Date, ClockTime?, ClockTime?, Text)> = [
      (today, at("16:01"), none, "hasn't come yet"),
      (today, at("15:00"), at("16:01"), "hasn't come yet"),
      (today.with_day(2), at("09:00"), none, "hasn't come yet"),
      (today, at("13:00"), at("13:00"), "has to end after it begins"),
      (yesterday, none, none, "isn't today's"),
    ]

    for (date, begins, until, reason) in mistakes {
      nap = NewEntry { kind: :nap, time: begins, until, text: "Slept" }
      expect rosa.send(Server.entries.add(acorns, date, nap)) fails e and e.message.contains(reason)
    }

    _ = rosa.send(Server.entries.add(acorns, yesterday, NewEntry {
      time: at("17:00"),
      until: none,
      text: "Pears",
    }))
  })
}

test "an entry isn't edited or deleted from a screen that's out of date" {
  play(() => {
    cast = Cast()
    id = cast.record(:meal, "11:30", "Pasta")
    seen = copy cast.log()[0].entry
    _ = cast.director.send(Server.entries.update(today, id, Edit.of(seen.details, seen.details)))
    expect cast.log()[0].author == "Rosa"
    _ = cast.director.send(Server.entries.update(today, id, Edit.of(seen.details, Details {
      ..seen.details,
      text: "Rice",
    })))

    expect cast.log()[0].author == "Director"

    stale = Edit.of(seen.details, Details { ..seen.details, text: "Soup" })
    expect cast.rosa.send(Server.entries.update(today, id, stale)) fails e
      and e.code == "changed_elsewhere"
    expect cast.rosa.send(Server.entries.delete(Seen.of(seen))) fails e
      and e.code == "changed_elsewhere"
    cast.director.send(Server.entries.delete(Seen.of(cast.log()[0].entry)))
    expect cast.rosa.send(Server.entries.update(today, id, stale)) fails e
      and e.message == "That entry has been deleted."
  })
}

test "a nap is ended only once" {
  play(() => {
    cast = Cast()
    ending = Server.entries.end_nap(today, cast.record(:nap, "14:00", "Slept"))
    cast.rosa.send(ending)
    wait(5m)
    expect cast.director.send(ending) fails e and e.message.contains("still going on")
    expect cast.log()[0].entry.details.until == at("16:00")
  })
}

test "an entry is saved once, even if it's sent again after the server is killed" {
  play(() => {
    cast = Cast()
    same_call = cast.rosa.with_header("idempotency-key", "first-entry")
    adding =
      Server.entries.add(cast.acorns, today, NewEntry { time: none, until: none, text: "Pears" })
    _ = same_call.send(adding)
    kill()
    start([])
    _ = same_call.send(adding)
    expect cast.log().size == 1
  })
}

// ## Through the page

test "a caregiver sees whom an entry reaches, moves it, and deletes it" with test_tabs {
  play(() => {
    cast = Cast()
    cast.set_hours(cast.mia, "08:00", "")
    cast.set_hours(cast.leo, "10:00", "13:00")
    tab = cast.rosa.open_tab("/rooms/{cast.acorns}")
    expect tab.is_visible("Goes to the reports of Mia.")
    tab.type("What happened", "Pears")
    tab.click("Add for the room")

    tab.click("Activity")
    tab.type("What happened", "Painting")
    tab.type("Time, if not now", "07:00")
    expect tab.has_text(css(".recipients"), "Nobody is signed in at 7:00 AM")
    tab.type("Time, if not now", "10:00")
    expect tab.is_visible("Goes to the reports of Leo and Mia.")
    tab.click("Add for the room")
    expect tab.texts(css(".when")) == ["Meal 4:00 PM", "Activity 10:00 AM"]
    expect tab.texts(css(".reach")) == ["In 1 report · Rosa", "In 2 reports · Rosa"]

    tab.click("More for the activity at 10:00 AM")
    tab.click("Edit")
    tab.type("Time", "09:59")
    tab.click("Save")
    expect tab.texts(css(".reach")) == ["In 1 report · Rosa", "In 1 report · Rosa"]

    tab.click("More for the meal at 4:00 PM")
    tab.click("Delete")
    tab.click("Delete")
    expect tab.texts(css(".written")) == ["Painting"]
    tab.visit("/rooms/{cast.oaks}")
    expect tab.is_visible("Nothing has been written for this day yet.")
  })
}

test "a nap is written as it begins, and ended with one press" with test_tabs {
  play(() => {
    cast = Cast()
    tab = cast.rosa.open_tab("/rooms/{cast.acorns}")
    tab.click("Nap")
    tab.type("What happened", "Slept")
    tab.type("Time, if not now", "14:15")
    tab.click("Add for the room")
    tab.click("They're awake")
    expect tab.texts(css(".when")) == ["Nap 2:15 PM – 4:00 PM (1h 45m)"]
  })
}

test "a caregiver is warned before naming a child to the whole room" with test_tabs {
  play(() => {
    cast = Cast()
    tab = cast.rosa.open_tab("/rooms/{cast.acorns}")
    tab.type("What happened", "Pasta, but Leo wouldn't eat")
    expect tab.has_text(css(".alert"), "This names Leo, and other families will read it.")
  })
}

test "the warning is for any enrolled child, and sees past a phone's punctuation" with test_tabs {
  play(() => {
    cast = Cast()
    _ = enroll(cast, "D'Arcy Lee")
    _ = cast.director.send(Server.children.enroll("Sam", cast.oaks))
    tab = cast.rosa.open_tab("/rooms/{cast.acorns}")
    var missed = List<Text>()
    for text in ["Pasta—Leo was sick", "Well done Mia🎉", "D’Arcy was sick", "Sam pushed in"] {
      tab.type("What happened", text)
      if tab.count(css(".alert")) == 0 { missed.push(text) }
    }

    expect missed == []
  })
}

test "an entry is added once, whatever the network does" with test_tabs {
  play(() => {
    cast = Cast()
    tab = cast.rosa.open_tab("/rooms/{cast.acorns}")
    tab.type("What happened", "Pears")
    tab.set_network(each(:lost_request(1), :lost_reply(1), :repeat(5s)))
    tab.click("Add for the room")
    wait(45s)
    expect cast.log().size == 1 and tab.value("What happened") == ""
  })
}
