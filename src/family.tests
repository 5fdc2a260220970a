import test_tabs { css }
import server/scenarios
import ./cast { Cast, yesterday }
import ./child_report { ordinary_day }
import ./main { play }
import ./parents
import ./people { invited }
import ./ticks { tick }

with scenarios, test_tabs

test "a parent's first screen has today so far, and which of the last two weeks they've read" {
  play(() => {
    cast = ordinary_day()
    for day in [15, 16, 26, 28] {
      cast.set_hours(cast.mia, "08:00", "10:00", date: yesterday.with_day(day))
    }

    for day in [26, 28] { tick(cast.ann, cast.mia, yesterday.with_day(day)) }
    cast.set_hours(cast.mia, "08:00", "", date: yesterday)

    tab = cast.ann.open_tab("/")
    expect tab.texts(css("article h2")) == ["Mia"] and tab.is_visible("8:00 AM – 12:15 PM")
    expect tab.texts(css(".written")) == ["Skipped lunch"] and tab.is_visible("Latest of 3")
    expect tab.texts(css(".earlier a")) == ["Sunday, Feb 28", "Friday, Feb 26", "Tuesday, Feb 16"]
    expect tab.texts(css(".badge")) == ["Unread", "Changed", "Read", "Unread"]

    tab.click("Sunday, Feb 28")
    expect tab.texts(css(".written")) == ["Soup"]
    expect tab.has_text(css(".timeline"), "No sign-out was recorded")
  })
}

test "each of a parent's children has their own card" {
  play(() => {
    cast = ordinary_day()
    cast.director.send(Server.parents.link(cast.leo, cast.ann_id))
    tab = cast.ann.open_tab("/")
    expect tab.texts(css("article h2")) == ["Mia", "Leo"]
    expect tab.texts(css(".written")) == ["Skipped lunch", "Slept"]
    expect invited("Cy").0.open_tab("/").has_text(css(".empty"), "Your child will appear here")
  })
}

test "a caregiver who is a parent finds just their own child under My family" {
  play(() => {
    (cast, (cy, cy_id)) = (Cast(), invited("Cy", :caregiver))
    expect not cast.rosa.open_tab("/").is_visible("My family")
    cast.director.send(Server.parents.link(cast.leo, cy_id))
    tab = cy.open_tab("/")
    tab.click("My family")
    expect tab.texts(css("article h2")) == ["Leo"] and tab.is_visible("Not signed in today")
  })
}
