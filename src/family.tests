import test_tabs { css }
import server/scenarios { wait }
import ./helpers/accounts { invited }
import ./helpers/actions { give, tick }
import ./helpers/cast { Cast, evening, ordinary_day, yesterday }
import ./main { play }
import ./parents

with scenarios, test_tabs

test "a parent's first screen has today so far, and which of the last two weeks they've read" {
  play(() => {
    cast = ordinary_day()
    for day in [15, 16, 26, 28] {
      cast.set_hours(cast.mia, "08:00", "10:00", date: yesterday.with_day(day))
    }

    for day in [26, 28] { tick(cast.ann, cast.mia, yesterday.with_day(day)) }
    cast.set_hours(cast.mia, "08:00", "", date: yesterday)

    tab = cast.ann.open_tab("/")
    expect tab.texts(css("article h2")) == ["Mia"] and tab.is_visible("8:00 AM – 12:15 PM")
    expect tab.texts(css(".written")) == ["Skipped lunch"] and tab.is_visible("Latest of 3")
    expect tab.texts(css(".earlier a")) == ["Sunday, Feb 28", "Friday, Feb 26", "Tuesday, Feb 16"]
    expect tab.texts(css(".badge")) == ["Unread", "Changed", "Read", "Unread"]

    tab.click("Sunday, Feb 28")
    expect tab.texts(css(".written")) == ["Soup"]
    expect tab.has_text(css(".timeline"), "No sign-out was recorded")
  })
}

test "each of a parent's children has their own card" {
  play(() => {
    cast = ordinary_day()
    cast.director.send(Server.parents.link(cast.leo, cast.ann_id))
    tab = cast.ann.open_tab("/")
    expect tab.texts(css("article h2")) == ["Mia", "Leo"]
    expect tab.texts(css(".written")) == ["Skipped lunch", "Slept"]
    expect invited("Cy").0.open_tab("/").has_text(css(".empty"), "Your child will appear here")
  })
}

test "a caregiver who is a parent finds just their own child under My family" {
  play(() => {
    (cast, (cy, cy_id)) = (Cast(), invited("Cy", :caregiver))
    expect not cast.rosa.open_tab("/").is_visible("My family")
    cast.director.send(Server.parents.link(cast.leo, cy_id))
    tab = cy.open_tab("/")
    tab.click("My family")
    expect tab.texts(css("article h2")) == ["Leo"] and tab.is_visible("Not signed in today")
  })
}

test "a first screen marks the days with medicine or an injury, even once they're read" {
  play(() => {
    cast = evening()
    cast.set_hours(cast.mia, "08:00", "17:00", date: yesterday)
    give(cast, cast.mia, "16:00", :injury, "Scratch")
    give(cast, cast.mia, "16:05", :medicine, "Drops")
    give(cast, cast.leo, "16:00", :bottle(90))
    tick(cast.ann, cast.mia)
    ann = cast.ann.open_tab("/")
    expect ann.texts(css(".badge")) == ["Read", "Medicine", "Injury", "Unread"]
    expect ann.texts(css(".written")) == ["Drops"] and ann.is_visible("Latest of 4")
    ann.close()

    wait(12h)
    expect cast.ann.open_tab("/").texts(css(".earlier a, .serious"))
      == ["Monday, Mar 1", "Medicine", "Injury", "Sunday, Feb 28"]
    bo = cast.bo.open_tab("/")
    expect bo.count(css(".serious")) == 0 and not bo.received_text().contains("Drops")
  })
}
