import calls { Edit }
import test_tabs { css }
import server/scenarios { anonymous, kill, start, wait }
import ../share/hours { visit, Visit }
import ./attendance
import ./entries
import ./helpers/cast { Cast, ordinary_day, today }
import ./helpers/screens { open_hours }
import ./main { play }
import ./parents

with scenarios

test "each parent reads their own child's day, and is sent nothing of the rest" with test_tabs {
  play(() => {
    cast = ordinary_day()
    ann = cast.ann.open_tab("/reports/{cast.mia}")
    expect ann.texts(css(".timeline p")) == [
      "Came to Acorns at 8:00 AM",
      "Meal 8:30 AM",
      "Porridge",
      "Activity 10:00 AM",
      "Painting",
      "Meal 11:30 AM",
      "Skipped lunch",
      "Left Acorns at 12:15 PM",
    ]
    expect ann.texts(css("li:has(.personal) .written")) == ["Skipped lunch"]
      and ann.is_visible("From Rosa")
    expect ann.received_text().contains("Porridge")
    for hidden in ["Pasta", "Slept", "Soup", "tower", "Leo", "09:30"] {
      expect not ann.received_text().contains(hidden)
    }

    bo = cast.bo.open_tab("/reports/{cast.leo}")
    expect bo.texts(css(".written")) == ["Built a tower", "Pasta", "Slept"]
    expect bo.is_visible("Still here, so there may be more to come")
    bo.click("Previous day")
    expect bo.is_visible("Leo wasn't here on this day.")
  })
}

test "a day of two visits is told in order, with a nap that ends when the child was picked up"
    with test_tabs {
  play(() => {
    cast = ordinary_day()
    cast.rosa.send(Server.entries.end_nap(today, cast.log()[3].entry.id))
    was: List<Visit> = [visit(cast.acorns, "08:00", "12:15")]
    change =
      Edit.of(was, [visit(cast.acorns, "08:00", "09:00"), visit(cast.acorns, "12:00", "13:10")])
    _ = cast.rosa.send(Server.attendance.correct(cast.mia, today, change))
    expect cast.ann.open_tab("/reports/{cast.mia}").texts(css(".milestone, .when")) == [
      "Came to Acorns at 8:00 AM", "Meal 8:30 AM", "Left Acorns at 9:00 AM",
      "Came to Acorns at 12:00 PM", "Nap 12:30 PM – 1:10 PM (40m)", "Left Acorns at 1:10 PM",
    ]
  })
}

test "a nap isn't cut short by a sign-out that's taken back at once" with test_tabs {
  play(() => {
    cast = Cast()
    cast.set_hours(cast.mia, "08:00", "")
    nap = cast.record(:nap, "15:30", "Slept")
    rosa = cast.rosa.open_tab("/rooms/{cast.acorns}")
    rosa.click("Sign out Mia")
    rosa.click("More for Mia")
    rosa.click("Sign back in")
    rosa.close()

    wait(90m)
    cast.rosa.send(Server.entries.end_nap(today, nap))
    expect cast.ann.open_tab("/reports/{cast.mia}").texts(css(".when"))
      == ["Nap 3:30 PM – 5:30 PM (2h)"]
  })
}

test "correcting an arrival time corrects the report, even while it's open" with test_tabs {
  play(() => {
    cast = ordinary_day()
    (bo, rosa) =
      (cast.bo.open_tab("/reports/{cast.leo}"), cast.rosa.open_tab("/rooms/{cast.acorns}"))
    corrections: List<(Text, List<Text>)> = [
      ("10:01", ["Pasta", "Slept"]),
      ("08:30", ["Porridge", "Built a tower", "Pasta", "Slept"]),
    ]

    for (arrival, expected) in corrections {
      open_hours(rosa, "Leo")
      rosa.type("Arrived", arrival)
      rosa.click("Save hours")
      wait(5s)
      expect bo.texts(css(".written")) == expected
    }
  })
}

test "another child's report is refused just as a made-up child's is" {
  play(() => {
    cast = ordinary_day()
    for id in [copy cast.leo, "nobody"] {
      expect cast.ann.send(Server.child_report.get(id, none)) fails e
        and e.kind is :not_found
        and e.message == "We can't find that child."
    }

    expect anonymous().send(Server.child_report.get(cast.mia, none)) fails e
      and e.kind is :signed_out
  })
}

test "a parent who is removed loses the child's reports at once" with test_tabs {
  play(() => {
    cast = ordinary_day()
    tab = cast.ann.open_tab("/reports/{cast.mia}")
    expect tab.is_visible("Porridge")
    cast.director.send(Server.parents.unlink(cast.mia, cast.ann_id))
    wait(5s)
    expect tab.is_visible("We can't find that child.") and not tab.is_visible("Porridge")
  })
}

test "a report is the same after a restart" {
  play(() => {
    cast = ordinary_day()
    earlier = cast.ann.send(Server.child_report.get(cast.mia, none))
    kill()
    start([])
    expect cast.ann.send(Server.child_report.get(cast.mia, none)) == earlier
  })
}
