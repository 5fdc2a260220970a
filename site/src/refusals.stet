// Rewords what the server says when it refuses a change to hours.
import calls { CallError, Template }
import json
import locale
import ../../share/left_out

pub fn with_readers_times(refusal: CallError) -> CallError {
  template = template_of(refusal) else return refusal
  CallError { ..refusal, message: left_out.with_times_reworded(template, at => locale.time(at)) }
}

// On this page `message_template` is always none, though the reply has the template.
fn template_of(refusal: CallError) -> Template? {
  json.try_decode<calls.RefusalBody>(try refusal.reply)?.template
}
