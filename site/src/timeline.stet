// How an entry looks, both in a room's log and in a child's report.
import icons { Icon }
import locale
import ../../share/hours { ClockTime }
import ../../src/report { Kind }

pub table kind_label(kind: Kind) -> Str {
  :meal     => "Meal"
  :nap      => "Nap"
  :activity => "Activity"
}

pub view KindIcon(kind: Kind) {
  match kind {
    :meal => <Icon name={icons.utensils}/>
    :nap => <Icon name={icons.moon}/>
    :activity => <Icon name={icons.palette}/>
  }
}

// This goes in an <ol class="timeline">.
pub view TimelineItem(
  kind: Kind,
  start: ClockTime,
  until: ClockTime?,
  corner: view(),
  children: view(),
) {
  <li class="kind-{kind.name}" tabindex="-1">
    <span class="mark"><KindIcon kind={kind}/></span>
    <div class="body">
      <div class="row">
        <p class="when"><strong>{kind_label(kind)}</strong> " {span_text(start, until)}"</p>
        corner()
      </div>
      children()
    </div>
  </li>
}

// An arrival or a departure.
pub view Milestone(icon: icons.Drawing, children: view()) {
  <li class="milestone">
    <span class="mark"><Icon name={icon}/></span>
    <p>children()</p>
  </li>
}

fn span_text(start: ClockTime, until: ClockTime?) -> Text {
  end = until else return locale.time(start)
  length = Duration.from_ms(end.ms_since_midnight() - start.ms_since_midnight())
  "{locale.time(start)} – {locale.time(end)} ({locale.duration(length)})"
}
