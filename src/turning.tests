// Turning or resizing the screen while a form is open.
import test_tabs { BrowserTab, css }
import server/scenarios { wait }
import ./helpers/actions { ann_reads, give }
import ./helpers/cast { Cast, after_story, yesterday }
import ./helpers/screens { on_touch_screen }
import ./main { play }

with scenarios, test_tabs

fn is_in_view(tab: BrowserTab, target: Str, size: (Int, Int)) -> Bool {
  if not tab.is_visible(target) { return false }
  box = tab.bounding_box(target)
  0.0 <= box.x
    and box.x + box.width <= F64(size.0)
    and 0.0 <= box.y
    and box.y + box.height <= F64(size.1)
}

test "an exception and an injury stay in view when a tablet is turned upright" {
  set_time_limit(2m)
  play(() => {
    cast = after_story()
    tab = on_touch_screen("rosa", (1180, 820), "/rooms/{cast.acorns}")
    tab.tap("Add an exception to the meal at 11:30 AM")
    wait(1s)
    tab.tap("Mia")
    tab.type("What their parents will read", "Skipped lunch")
    tab.resize(820, 1180)
    expect is_in_view(tab, css("dialog[open]"), (820, 1180)) and tab.is_checked("Mia")
    expect tab.value("What their parents will read") == "Skipped lunch"
    tab.tap("Add exception")
    expect ann_reads(cast) == ["Skipped lunch", "Slept", "Story"]

    wait(1s)
    tab.tap("Entries")
    tab.resize(1180, 820)
    tab.tap("Care for Mia")
    wait(1s)
    tab.tap(css("dialog label", text: "Injury"))
    tab.type("What happened, and what was done", "Grazed her knee")
    tab.resize(820, 1180)
    expect is_in_view(tab, css("dialog[open]"), (820, 1180))
    expect tab.value("What happened, and what was done") == "Grazed her knee"
    tab.tap("Cancel")
    wait(1s)
    tab.tap("Who's here")
    tab.tap("Sign out Leo")
    expect tab.is_visible("1 here now")
  })
}

// `opened_by` has the controls to press, and `field` is a selector.
data Form { address: Text, opened_by: List<Text>, field: Text, words: Text = "Half typed" }

fn room_forms(cast: Cast) -> List<Form> {
  (address, words) = (Text("/rooms/{cast.acorns}"), Text("dialog textarea"))
  lunch = "the meal at 11:30 AM"
  [
    Form { address, opened_by: [], field: "textarea" },
    Form { address, opened_by: ["More for {lunch}", "Edit"], field: words },
    Form { address, opened_by: ["Add an exception to {lunch}"], field: words },
    Form { address, opened_by: [css(".exception")], field: words },
    Form { address, opened_by: ["Care for Mia"], field: words },
    Form {
      address,
      opened_by: ["Care for Mia", "More for the diaper at 9:00 AM", "Correct"],
      field: "dialog dialog textarea",
    },
    Form {
      address,
      opened_by: ["More for Mia", "Correct hours"],
      field: "dialog input[required]",
      words: "08:30",
    },
    Form {
      address,
      opened_by: ["Everyone left"],
      field: "dialog input[type=time]",
      words: "16:00",
    },
  ]
}

fn other_forms(cast: Cast) -> List<Form> {
  (words, name) = (Text("dialog textarea"), Text("dialog input[name=name]"))
  [
    Form {
      address: "/",
      opened_by: ["Correct hours"],
      field: "dialog input[required]",
      words: "08:30",
    },
    Form { address: "/reports/{cast.mia}", opened_by: ["Write a message home"], field: words },
    Form { address: "/reports/{cast.mia}", opened_by: ["Add care"], field: words },
    Form { address: "/children", opened_by: ["Enroll a child"], field: name },
    Form { address: "/children/{cast.mia}", opened_by: ["Invite a new parent"], field: name },
    Form { address: "/people", opened_by: ["Invite someone"], field: name },
    Form { address: "/settings", opened_by: ["Rename Oaks"], field: ".rooms input" },
  ]
}

// Up to a width of 832, a room's screen shows one half at a time.
const sizes = [(820, 1180), (833, 700), (832, 700), (844, 390), (390, 844)]

fn expect_kept_at_every_size(tab: BrowserTab, form: Form) {
  for size in sizes {
    tab.resize(size.0, size.1)
    expect is_in_view(tab, css(form.field), size) and tab.value(css(form.field)) == form.words
  }
}

test "every form stays in view with its words at every size, and can then be canceled" {
  set_time_limit(4m)
  last_chosen = each("Who's here", "Entries", "")
  play(() => {
    cast = after_story()
    cast.add_exception(cast.log()[0].entry.id, cast.leo, "Had seconds")
    give(cast, cast.mia, "09:00", :diaper(:wet))
    cast.set_hours(cast.mia, "08:00", "", date: yesterday)
    tab = on_touch_screen("admin", (820, 1180), "/")
    for form in if last_chosen == "" { other_forms(cast) } else { room_forms(cast) } {
      tab.visit(form.address)
      if last_chosen != "" { tab.tap(last_chosen) }
      tab.resize(1180, 820)
      for control in form.opened_by {
        wait(1s)
        tab.tap(control)
      }

      tab.type(css(form.field), form.words)
      expect_kept_at_every_size(tab, form)
      if form.opened_by.is_empty() {
        tab.type(css(form.field), "")
      } else {
        wait(1s)
        tab.tap(css("form:has(:focus) button", text: "Cancel"))
        expect tab.count(css(form.field)) == 0
      }
    }
  })
}

test "a half-typed entry stays in view, even after a tap in the other half" {
  set_time_limit(2m)
  play(() => {
    cast = after_story()
    tab = on_touch_screen("rosa", (1180, 820), "/rooms/{cast.acorns}")
    tab.type("What happened", "Pears")
    for name in ["Leo", "Mia"] {
      tab.resize(1180, 820)
      tab.tap("Sign out {name}")
      tab.resize(820, 1180)
      expect is_in_view(tab, "What happened", (820, 1180)) and tab.value("What happened") == "Pears"

      // Her own choice stands, as when the keyboard changes only the window's height.
      wait(1s)
      tab.tap("Who's here")
      tab.resize(820, 700)
      expect tab.is_visible("More for Mia") and not tab.is_visible("What happened")
    }
  })
}
