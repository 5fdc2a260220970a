import test_tabs { BrowserTab, css }
import server/scenarios { wait }
import ../share/care { nap_until }
import ../share/hours { at, visit }
import ./helpers/actions { give }
import ./helpers/cast { Cast, evening, ordinary_day }
import ./helpers/screens { hours_shown, open_hours }
import ./main { play }

with scenarios, test_tabs

test "a caregiver signs children in and out, by the daycare's clock" {
  play(() => {
    Cast { rosa, acorns, .. } = Cast()
    tab = rosa.open_tab("/rooms/{acorns}")
    expect tab.texts(css(".roster .who strong")) == ["Leo", "Mia"]
    tab.click("Sign in Mia")
    expect hours_shown(tab) == ["Not signed in", "Since 4:00 PM"]
    wait(5m)
    tab.click("Sign in Leo")
    expect tab.is_visible("2 here now")
    tab.double_click("Sign out Mia")
    expect hours_shown(tab) == ["Since 4:05 PM", "4:00 PM – 4:05 PM"]
      and tab.is_visible("1 here now")
    expect not tab.is_visible("Sign in Mia")

    tab.click("Previous day")
    expect tab.is_visible("Yesterday, Sunday, February 28, 2027") and tab.is_visible("0 came")
    expect not tab.is_visible("Sign in Mia")
  })
}

test "moving a child to another room signs them out of the first, on its screen too" {
  play(() => {
    Cast { rosa, director, acorns, oaks, .. } = Cast()
    (first, second) = (rosa.open_tab("/rooms/{acorns}"), director.open_tab("/rooms/{oaks}"))
    first.click("Sign in Mia")
    wait(2m)
    second.click("Children from other rooms")
    second.click("Move here: Mia")
    wait(5s)
    expect hours_shown(first)[1] == "4:00 PM – 4:02 PM · Since 4:02 PM in Oaks"
    expect hours_shown(second) == ["4:00 PM – 4:02 PM in Acorns · Since 4:02 PM"]
    expect first.is_visible("0 here now") and second.is_visible("1 here now")

    // A move that's taken back in the same minute leaves no visit to the other room.
    first.click("Move here: Mia")
    expect hours_shown(first)[1] == "4:00 PM – 4:02 PM · Since 4:02 PM"
  })
}

test "a screen that's left open starts the new day by itself, with nobody signed in" {
  play(() => {
    Cast { rosa, acorns, .. } = Cast()
    wait(7h + 58m)
    tab = rosa.open_tab("/rooms/{acorns}")
    tab.click("Sign in Mia")
    wait(4m)
    expect tab.is_visible("Today, Tuesday, March 2, 2027") and tab.is_visible("0 here now")
    tab.click("Previous day")
    expect hours_shown(tab)[1] == "From 11:58 PM, not signed out" and tab.is_visible("1 came")
  })
}

test "a caregiver fills in hours afterward, signs the child back in, and takes that back" {
  play(() => {
    Cast { rosa, acorns, .. } = Cast()
    tab = rosa.open_tab("/rooms/{acorns}")
    open_hours(tab, "Mia")
    tab.type("Arrived", "08:30")
    tab.type("Left", "01:00")
    tab.click("Save hours")
    expect tab.is_visible("Mia can't leave before arriving.")
    tab.type("Left", "13:00")
    tab.click("Save hours")
    tab.click("More for Mia")
    tab.click("Sign back in")
    expect hours_shown(tab)[1] == "8:30 AM – 1:00 PM · Since 4:00 PM"

    open_hours(tab, "Mia")
    tab.click(css(".visit + .visit button"))
    tab.click("Save hours")
    expect hours_shown(tab)[1] == "8:30 AM – 1:00 PM"
  })
}

test "each child's bar shows their hours, and the entries in their report" {
  play(() => {
    cast = ordinary_day()
    tab = cast.rosa.open_tab("/rooms/{cast.acorns}")

    // The bars span the 660 minutes from 7:00. Leo came at 150 and it's now 540. Mia was there from
    // 60 to 315. Their exceptions are at 180 and 270.
    expect style_of(tab, 1, ".stay") == "left:22.7%;width:59.1%;"
    expect style_of(tab, 2, ".stay") == "left:9.1%;width:38.6%;"
    expect style_of(tab, 1, ".ring") == "left:27.3%;" and style_of(tab, 2, ".ring") == "left:40.9%;"
    expect tab.count(css(".dot")) == 6 and tab.count(css(".dot.kind-nap")) == 1
  })
}

fn style_of(tab: BrowserTab, row: Int, part: Str) -> Text {
  (tab.attribute(css(".roster li:nth-child({row}) {part}"), "style") else "").replace(" ", "")
}

test "the list has each child's latest diaper, bottle and medicine, of those in their report" {
  play(() => {
    cast = evening()
    for time in ["14:00", "09:10", "16:30"] { give(cast, cast.mia, time, :diaper(:wet)) }
    give(cast, cast.mia, "10:30", :medicine, "Drops")
    give(cast, cast.mia, "15:00", :injury, "Scratch")
    give(cast, cast.leo, "10:00", :bottle(120))
    cast.set_hours(cast.mia, "08:00", "16:00")
    tab = cast.rosa.open_tab("/rooms/{cast.acorns}")
    expect tab.texts(css(".roster li:nth-child(1) .badge")) == ["Bottle 10:00 AM"]
    expect tab.texts(css(".roster li:nth-child(2) .badge"))
      == ["Diaper 2:00 PM", "Medicine 10:30 AM"]
    tab.click("Previous day")
    expect tab.count(css(".roster .badge")) == 0
  })
}

test "a room's nap isn't said to reach a child whose own nap takes its place" {
  play(() => {
    cast = evening()
    give(cast, cast.mia, "13:45", nap_until(at("14:40")))

    // Leo's share of the room's nap ends at his move, so he has both.
    cast.set_visits(cast.leo, [
      visit(cast.acorns, "08:00", "13:00"),
      visit(cast.oaks, "13:00", "17:00"),
    ])
    give(cast, cast.leo, "13:45", nap_until(at("14:40")))
    tab = cast.rosa.open_tab("/rooms/{cast.acorns}")
    expect tab.texts(css(".reach")) == ["In 1 report · Rosa", "In 2 reports · Rosa"]
    expect [1, 2].map(row => tab.count(css(".roster li:nth-child({row}) .dot.kind-nap"))) == [1, 0]

    tab.click(css(".kinds label", text: "Nap"))
    tab.type("Time, if not now", "12:00")
    expect tab.texts(css(".recipients")) == ["Goes to the reports of Leo and Mia."]
    tab.type("Until, if it's over", "14:00")
    expect tab.texts(css(".recipients")) == ["Goes to the reports of Leo."]
    tab.type("Time, if not now", "13:30")
    expect tab.has_text(css(".recipients"), "Each child has their own nap then")

    cast.add_exception(cast.log()[1].entry.id, cast.mia, "Stayed awake at first")
    wait(5s)
    expect tab.texts(css(".reach"))[0] == "In 2 reports · Rosa" and tab.count(css(".ring")) == 1
  })
}
