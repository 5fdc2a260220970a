// The forms that add care for one child, and correct it.
import calls { Seen }
import editing { Draft }
import locale
import time { Date }
import widgets/dialog
import ../../share/care { CareDetail, CareKind, CareWords, Diaper }
import ../../src/child_care { CareRecord, LoggedCare, NewCare }
import ./form_parts { Field, TimeOrNowField }
import ./timeline { KindIcon }

// Whose care a screen is about.
pub data CareDay { child_id: Text, name: Text, date: Date, is_today: Bool }

// `log` is none until it has come.
pub view NewCareForm(day: CareDay, log: List<LoggedCare>?, on.close) {
  var draft = Draft<NewCare>.blank().preset((edit new) => start_on_diaper(edit new.detail))
  live kind = CareKind.from_name(@draft.detail.text()) else :diaper
  live doses = (log else []).filter(logged => logged.record.typed.detail is :medicine)
  live decision = calls.deciding_on(@doses.map(dose => dose.record))

  <form
    edits={edit @draft}
    key={"{day.child_id} {day.date}"}
    on.submit={
      // allow(unchecked-edit): someone else's dose is no reason to stop a diaper.
      seen = if @kind is :medicine { @decision.seen } else { Seen.of(List<CareRecord>()) }
      _ = await Server.child_care.add(day.child_id, day.date, seen, form)
      on.close()
    }
  >
    <h2>"Care for {day.name}"</h2>
    <KindChoice detail={edit @draft.detail}/>
    if @kind is :medicine and log is not none { <Doses doses={@doses}/> }
    <CareFields kind={@kind} detail={edit @draft.detail} words={edit @draft.words}>
      <TimeOrNowField time={edit @draft.time} is_today={day.is_today}/>
    </CareFields>
    <footer>
      <button class="primary">"Add {@kind.name}"</button>
      <button type="button" on.click={on.close()}>"Cancel"</button>
    </footer>
  </form>
}

// A diaper is the commonest kind. How it was is left blank, so that a stray tap records nothing.
fn start_on_diaper(edit detail: Draft<CareDetail>) {
  detail.set(:diaper(:wet))
  editing.enter(edit detail.diaper, "")
}

pub view CorrectCareDialog(record: CareRecord, on.close) {
  var draft = Draft.of(record.typed)
  live kind = record.typed.detail.kind()

  <dialog.Dialog aria-label="Correct the {@kind.name}" on.close={on.close()}>
    <form
      edits={edit @draft}
      key={record.id}
      on.submit={
        await Server.child_care.update(record.child_id, record.date, record.id, form)
        on.close()
      }
    >
      <h2>"Correct the {@kind.name}"</h2>
      <CareFields kind={@kind} detail={edit @draft.detail} words={edit @draft.words}>
        <Field label="Time" type="time" value={edit @draft.time} required/>
      </CareFields>
      <footer>
        <button class="primary">"Save"</button>
        <button type="button" on.click={on.close()}>"Cancel"</button>
      </footer>
    </form>
  </dialog.Dialog>
}

view KindChoice(edit detail: Draft<CareDetail>) {
  <div class="kinds care-kinds" role="radiogroup" aria-label="Kind of care">
    for choice in CareKind.all {
      look = timeline.care_look(choice)
      <label class="kind-{look.name}">
        <input class="sr-only" type="radio" value={choice.name} checked={edit @detail}/>
        <KindIcon look={look}/>
        {look.label}
      </label>
    }
  </div>
}

view Doses(doses: [LoggedCare]) {
  <div class="doses kind-medicine" role="status">
    <strong>
      if doses.is_empty() { "No doses on this day yet" } else { "Doses on this day" }
    </strong>
    for dose in doses key dose.record.id {
      typed = dose.record.typed
      <p class="written">"{locale.time(typed.time)} · {typed.words} · {dose.author}"</p>
    }
  </div>
}

table words_label(kind: CareKind) -> Str {
  :medicine => "Name and dose"
  :injury   => "What happened, and what was done"
  else      => "Note, if any"
}

// `children` is the field for the time.
view CareFields(
  kind: CareKind,
  edit detail: Draft<CareDetail>,
  edit words: Draft<CareWords>,
  children: view(),
) {
  if kind is :diaper {
    <div class="kinds kind-diaper" role="radiogroup" aria-label="The diaper was">
      for choice in Diaper.all {
        <label>
          <input
            class="sr-only"
            type="radio"
            value={choice}
            checked={edit @detail.diaper}
            required
          />
          {timeline.diaper_label(choice)}
        </label>
      }
    </div>
  }
  if kind is :bottle {
    <Field label="Amount in ml" inputmode="numeric" value={edit @detail.bottle} required/>
  }
  <div class="row">
    children()
    if kind is :nap {
      <Field label="Until, if it's over" type="time" value={edit @detail.nap.until}/>
    }
  </div>
  <div>
    <label>
      {words_label(kind)}
      <textarea rows="2" value={edit @words} required={kind.is_serious()}></textarea>
    </label>
  </div>
}
