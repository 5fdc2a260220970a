import test_tabs { css }
import server/scenarios { TestClient, wait }
import ./helpers/accounts { invited }
import ./helpers/actions { page_for, status_for, tick }
import ./helpers/cast { ordinary_day, today, yesterday }
import ./main { play }
import ./parents

with scenarios

test "a report that changes after it's ticked asks to be read again, and shows what's new"
    with test_tabs {
  play(() => {
    cast = ordinary_day()
    tab = cast.ann.open_tab("/reports/{cast.mia}")
    expect not tab.is_visible("New")
    tab.click("Tick as read")
    expect tab.is_visible("You've read this")

    cast.set_hours(cast.mia, "08:00", "13:00")
    tab.reload()
    expect tab.is_visible("This report has changed since you read it.")
    expect tab.texts(css("li:has(.badge.warning) .written")) == ["Slept"] and tab.is_visible("New")
    tab.click("Tick as read")
    expect status_for(cast.ann, cast.mia) == :read
    tab.click("Mark as unread")
    expect status_for(cast.ann, cast.mia) == :unread
  })
}

test "a tick stays through changes that aren't in the child's report" {
  play(() => {
    cast = ordinary_day()
    tick(cast.ann, cast.mia)
    cast.add_exception(cast.record(:meal, "15:00", "Pears"), cast.leo, "Had an apple")
    cast.set_hours(cast.leo, "08:00", "15:30")
    expect status_for(cast.ann, cast.mia) == :read
  })
}

test "a tick that arrives after the report has changed is refused" with test_tabs {
  play(() => {
    cast = ordinary_day()
    tab = cast.ann.open_tab("/reports/{cast.mia}")
    tab.set_network(:late_request(2s))
    tab.click("Tick as read")
    _ = cast.record(:activity, "09:00", "Singing")
    wait(10s)
    expect tab.has_text(css("body"), "This report has just changed.")
    expect status_for(cast.ann, cast.mia) == :unread
  })
}

test "each parent ticks for themselves, and staff only for a child of their own" {
  play(() => {
    cast = ordinary_day()
    (cy, cy_id) = invited("Cy", :caregiver)
    expect status_for(cy, cast.mia) is none
    expect tick(cy, cast.mia) fails e and e.kind is :forbidden
    cast.director.send(Server.parents.link(cast.mia, cy_id))
    tick(cy, cast.mia)
    expect status_for(cy, cast.mia) == :read and status_for(cast.ann, cast.mia) == :unread

    stolen = Seen.of(page_for(cy, cast.mia).report)
    expect cast.bo.send(Server.ticks.mark_read(cast.mia, today, stolen)) fails e
      and e.kind is :not_found
  })
}

test "a day that the child missed, or that hasn't come, can't be ticked" {
  play(() => {
    cast = ordinary_day()
    for date in [yesterday, today.with_day(2)] {
      expect tick(cast.ann, cast.mia, date) fails e
        and e.message == "There's no report for that day."
    }
  })
}
