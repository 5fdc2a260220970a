import tasks
import test_tabs { css }
import server/scenarios { wait }
import ../share/hours { at }
import ./entries
import ./helpers/cast { Cast, after_story, today }
import ./main { play }

with scenarios

test "a caregiver adds an exception for a child who was there, edits it and removes it"
    with test_tabs {
  play(() => {
    cast = Cast()
    cast.set_hours(cast.mia, "08:00", "")
    _ = cast.record(:nap, "12:30", "Slept")
    tab = cast.rosa.open_tab("/rooms/{cast.acorns}")
    tab.click("Add an exception to the nap at 12:30 PM")
    expect tab.texts(css("dialog fieldset label")) == ["Mia"]
    tab.click(css("dialog fieldset input"))
    tab.type("What their parents will read", "Woke early")
    tab.type("Slept until", "13:00")
    tab.click("Add exception")
    expect tab.texts(css(".exception > *")) == ["Mia: Woke early", "Until 1:00 PM"]

    tab.click(css(".exception"))
    tab.type("What their parents will read", "Stayed awake")
    tab.type("Slept until", "")
    tab.click("Save")
    expect tab.texts(css(".exception > *")) == ["Mia: Stayed awake"]

    cast.set_hours(cast.mia, "14:00", "")
    wait(5s)
    expect tab.has_text(css(".exception"), "Not in their report")
    tab.click(css(".exception"))
    tab.click("Remove")
    expect tab.count(css(".exception")) == 0
  })
}

test "an exception's end is shown only while its nap begins before it" with test_tabs {
  play(() => {
    cast = after_story()
    woke = Wording { text: "Woke early", until: at("13:00") }
    cast.rosa.send(Server.exceptions.add(today, cast.log()[1].entry.id, cast.mia, woke))
    edits: List<(Text, Text, List<Text>)> = [
      ("13:00", "Nap 1:00 PM", []),
      ("12:45", "Nap 12:45 PM – 1:00 PM (15m)", ["15m of sleep"]),
    ]

    for (begins, heading, totals) in edits {
      nap = copy cast.log()[1].entry
      change = Edit.of(nap.details, entries.Details { ..nap.details, time: at(begins) })
      _ = cast.rosa.send(Server.entries.update(today, nap.id, change))
      ann = cast.ann.open_tab("/reports/{cast.mia}")
      expect ann.texts(css(".timeline .kind-nap p")) == [heading, "Woke early"]
      expect ann.texts(css(".totals li")) == totals
    }
  })
}

test "an exception is refused for a child who wasn't there, or with an end that doesn't fit" {
  play(() => {
    cast = Cast()
    cast.set_hours(cast.mia, "08:00", "12:30")
    cast.set_hours(cast.leo, "08:00", "")
    nap = cast.record(:nap, "12:30", "Slept")
    expect cast.add_exception(nap, cast.mia, "Awake") fails e
      and e.message == "Mia wasn't signed in to this room at that time."
    for until in ["12:00", "16:30"] {
      adding =
        Server.exceptions.add(today, nap, cast.leo, Wording { text: "Dozed", until: at(until) })
      expect cast.rosa.send(adding) fails e and e.kind is :invalid
    }
  })
}

test "of two caregivers who add the same child's exception at once, neither overwrites the other" {
  play(() => {
    cast = Cast()
    cast.set_hours(cast.mia, "08:00", "")
    (lunch, writers) = (cast.record(:meal, "11:30", "Pasta"), [copy cast.rosa, copy cast.director])
    simulate(only: [], () => {
      replies = tasks.map_index(2, i => {
        writers[i].post_call(Server.exceptions.add(today, lunch, cast.mia, Wording {
          text: "Writer {i}",
          until: none,
        }))
      })

      loser = replies.find_where(reply => reply.contains("already has an exception")) else never
      expect cast.log()[0].entry.exceptions[0].wording.text == "Writer {1 - loser}"
    })
  })
}

test "an entry isn't deleted by someone who hasn't seen its exception" {
  play(() => {
    cast = Cast()
    cast.set_hours(cast.mia, "08:00", "")
    lunch = cast.record(:meal, "11:30", "Pasta")
    stale = Seen.of(cast.log()[0].entry)
    cast.add_exception(lunch, cast.mia, "Skipped lunch")
    expect cast.director.send(Server.entries.delete(stale)) fails e
      and e.code == "changed_elsewhere"
    cast.director.send(Server.entries.delete(Seen.of(cast.log()[0].entry)))
    expect cast.add_exception(lunch, cast.mia, "Ate well") fails e
      and e.message == "That entry has been deleted."
  })
}

test "an exception isn't removed by someone who hasn't seen its latest words" {
  play(() => {
    cast = Cast()
    cast.set_hours(cast.mia, "08:00", "")
    cast.add_exception(cast.record(:meal, "11:30", "Pasta"), cast.mia, "Skipped lunch")
    seen = copy cast.log()[0].entry.exceptions[0]
    change = Edit.of(seen.wording, Wording { text: "Felt sick", until: none })
    _ = cast.rosa.send(Server.exceptions.update(today, seen.entry_id, cast.mia, change))
    expect cast.director.send(Server.exceptions.remove(Seen.of(seen))) fails e
      and e.code == "changed_elsewhere"
  })
}
