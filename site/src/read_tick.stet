// The button with which a parent ticks a report as read, and the badge that shows whether they
// have.
import calls
import icons { Icon }
import time { Date }
import ../../src/report { Report }
import ../../src/ticks { ReadStatus }

pub view ReadTick(child_id: Str, date: Date, report: Report, status: ReadStatus) {
  live decision = calls.deciding_on(report)

  <div class="row tick" tabindex="-1">
    if status is :read {
      <strong class="row success" role="status">
        <Icon name={icons.circle_check}/>"You've read this"
      </strong>
      <button class="ghost end" on.click={await Server.ticks.mark_unread(child_id, date)}>
        "Mark as unread"
      </button>
    } else {
      <button
        class="primary"
        on.click={await Server.ticks.mark_read(child_id, date, @decision.seen)}
      >
        <Icon name={icons.check}/>
        "Tick as read"
      </button>
    }
  </div>
}

pub view ReadBadge(status: ReadStatus) {
  match status {
    :unread => <span class="badge primary">"Unread"</span>
    :changed => <span class="badge warning">"Changed"</span>
    :read => <span class="badge"><Icon name={icons.check}/>"Read"</span>
  }
}
