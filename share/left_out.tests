import ./care { care_at }

test "each time in the refusal is reworded, and a name that looks like one isn't" {
  refused = refusal("9:05", [care_at("09:05", :injury), care_at("17:45", :medicine)])
  expect refused.message
    == "Those hours would leave out 9:05's injury at 9:05 and medicine at 17:45."
  template = refused.message_template() else panic("a value has been filled in")
  expect template.sentence == `Those hours would leave out {name}'s {timed}.`
  expect with_times_reworded(template, at => "{at.hour}h{at.minute}")
    == "Those hours would leave out 9:05's injury at 9h5 and medicine at 17h45."
}
