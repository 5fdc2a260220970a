import test_tabs { css }
import server/scenarios
import ./helpers/actions { page_for, status_for, tick }
import ./helpers/cast { ordinary_day, today, yesterday }
import ./helpers/screens { open_hours }
import ./main { play }

with scenarios

test "a message home reaches one family, and asks them to read the report again" with test_tabs {
  play(() => {
    cast = ordinary_day()
    tick(cast.ann, cast.mia)
    rosa = cast.rosa.open_tab("/reports/{cast.mia}")
    rosa.click("Write a message home")
    rosa.type("Message", "Please bring spare socks.")
    rosa.click("Save")

    ann = cast.ann.open_tab("/reports/{cast.mia}")
    expect ann.texts(css(".message .written")) == ["Please bring spare socks."]
    expect ann.is_visible("This report has changed since you read it.")
    expect rosa.is_visible("Edit the message") and not ann.is_visible("Edit the message")
    expect cast.bo.open_tab("/reports/{cast.leo}").count(css(".message")) == 0
  })
}

test "a message is refused from a parent, or for a day that the child missed" {
  play(() => {
    cast = ordinary_day()
    change = Edit.of(Message(""), Message("Hello"))
    expect cast.ann.send(Server.messages.save(cast.mia, today, change)) fails e
      and e.kind is :forbidden
    expect cast.rosa.send(Server.messages.save(cast.mia, yesterday, change)) fails e
      and e.message == "Mia has no report for that day."
  })
}

test "a message on a day that's taken back isn't sent, and staff can still see and remove it"
    with test_tabs {
  play(() => {
    cast = ordinary_day()
    mistake = Edit.of(Message(""), Message("Leo has a rash."))
    _ = cast.rosa.send(Server.messages.save(cast.mia, today, mistake))
    rosa = cast.rosa.open_tab("/rooms/{cast.acorns}")
    open_hours(rosa, "Mia")
    rosa.click("Remove visit")
    rosa.click("Save hours")
    ann = cast.ann.open_tab("/reports/{cast.mia}")
    expect ann.is_visible("Mia hasn't been signed in yet.")
    expect not ann.received_text().contains("Leo has a rash.")

    rosa.visit("/reports/{cast.mia}")
    expect rosa.texts(css(".message .written")) == ["Leo has a rash."]
    rosa.click("Edit the message")
    rosa.type("Message", "")
    rosa.click("Save")
    expect rosa.count(css(".message, dialog")) == 0 and not rosa.is_visible("Write a message home")
    cast.set_hours(cast.mia, "15:00", "")
    expect page_for(cast.ann, cast.mia).report.message == ""
  })
}

test "a blank message doesn't ask a parent to read the report again" {
  play(() => {
    cast = ordinary_day()
    tick(cast.ann, cast.mia)
    _ = cast.rosa.send(Server.messages.save(cast.mia, today, Edit.of(Message(""), Message("\n"))))
    expect status_for(cast.ann, cast.mia) == :read
  })
}
