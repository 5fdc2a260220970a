// How entries and care look, both to staff and in a child's report.
import icons { Icon }
import locale
import ../../share/care { CareDetail, CareKind, Diaper }
import ../../share/hours { ClockTime }
import ../../src/report { Kind, Line }

// A child's own nap looks the same as a room's.
pub table Look | label: Str {
  meal         | "Meal"
  nap          | "Nap"
  activity     | "Activity"
  diaper       | "Diaper"
  bottle       | "Bottle"
  medicine     | "Medicine"
  injury       | "Injury"
}

pub table entry_look(kind: Kind) -> Look {
  :meal     => :meal
  :nap      => :nap
  :activity => :activity
}

pub table care_look(kind: CareKind) -> Look {
  :diaper   => :diaper
  :bottle   => :bottle
  :nap      => :nap
  :medicine => :medicine
  :injury   => :injury
}

pub table diaper_label(diaper: Diaper) -> Str {
  :wet    => "Wet"
  :soiled => "Soiled"
  :dry    => "Dry"
}

pub view KindIcon(look: Look) {
  match look {
    :meal => <Icon name={icons.utensils}/>
    :nap => <Icon name={icons.moon}/>
    :activity => <Icon name={icons.palette}/>
    :diaper => <Icon name={icons.baby}/>
    :bottle => <Icon name={icons.milk}/>
    :medicine => <Icon name={icons.pill}/>
    :injury => <Icon name={icons.bandage}/>
  }
}

pub view SeriousMarks(kinds: [CareKind]) {
  for kind in kinds {
    look = care_look(kind)
    <span class="badge serious tinted kind-{look.name}"><KindIcon look={look}/>{look.label}</span>
  }
}

pub view LineItem(line: Line, corner: view()) {
  match line {
    :entry(entry) => <TimelineItem
      look={entry_look(entry.kind)}
      start={entry.time}
      until={entry.note.until}
      corner={corner}
    >
      <p class="written">{entry.note.text}</p>
    </TimelineItem>
    :care(given) => <CareItem
      detail={given.detail}
      start={given.time}
      words={given.words}
      corner={corner}
    />
  }
}

pub view CareItem(
  detail: CareDetail,
  start: ClockTime,
  words: Str,
  corner: view(),
  children: view() = view() {},
) {
  <TimelineItem
    look={care_look(detail.kind())}
    start={start}
    until={detail.until()}
    corner={corner}
  >
    match detail {
      :diaper(diaper) => <p class="written">{diaper_label(diaper)}</p>
      :bottle(ml) => <p class="written">"{ml} ml"</p>
      else => {}
    }
    if not words.is_blank() { <p class="written">{words}</p> }
    children()
  </TimelineItem>
}

// This goes in an <ol class="timeline">.
pub view TimelineItem(
  look: Look,
  start: ClockTime,
  until: ClockTime?,
  corner: view(),
  children: view(),
) {
  <li class="kind-{look.name}" tabindex="-1">
    <span class="mark"><KindIcon look={look}/></span>
    <div class="body">
      <div class="row">
        <p class="when"><strong>{look.label}</strong> " {span_text(start, until)}"</p>
        corner()
      </div>
      children()
    </div>
  </li>
}

// An arrival or a departure.
pub view Milestone(icon: icons.Drawing, children: view()) {
  <li class="milestone">
    <span class="mark"><Icon name={icon}/></span>
    <p>children()</p>
  </li>
}

fn span_text(start: ClockTime, until: ClockTime?) -> Text {
  end = until else return locale.time(start)
  length = Duration.from_ms(end.ms_since_midnight() - start.ms_since_midnight())
  "{locale.time(start)} – {locale.time(end)} ({locale.duration(length)})"
}
