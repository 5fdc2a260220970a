import test_tabs { css }
import server/scenarios
import ./cast { today, yesterday }
import ./child_report { ordinary_day }
import ./main { play }
import ./ticks { tick }

with scenarios

test "a message home reaches one family, and asks them to read the report again" with test_tabs {
  play(() => {
    cast = ordinary_day()
    tick(cast.ann, cast.mia)
    rosa = cast.rosa.open_tab("/reports/{cast.mia}")
    rosa.click("Write a message home")
    rosa.type("Message", "Please bring spare socks.")
    rosa.click("Save")

    ann = cast.ann.open_tab("/reports/{cast.mia}")
    expect ann.texts(css(".message .written")) == ["Please bring spare socks."]
    expect ann.is_visible("This report has changed since you read it.")
    expect rosa.is_visible("Edit the message") and not ann.is_visible("Edit the message")
    expect cast.bo.open_tab("/reports/{cast.leo}").count(css(".message")) == 0
  })
}

test "a message is refused from a parent, or for a day that the child missed" {
  play(() => {
    cast = ordinary_day()
    change = Edit.of(Message(""), Message("Hello"))
    expect cast.ann.send(Server.messages.save(cast.mia, today, change)) fails e
      and e.kind is :forbidden
    expect cast.rosa.send(Server.messages.save(cast.mia, yesterday, change)) fails e
      and e.message == "Mia has no report for that day."
  })
}
