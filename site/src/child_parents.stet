// The part of a child's screen where a director says who their parents are.
import avatar { Avatar }
import text_search
import widgets/combobox
import widgets/dialog
import widgets/toasts
import ../../src/children { Parent, Profile }
import ../../src/parents
import ../../src/people { Person }
import ./form_parts { Field }
import ./wording

pub view ParentsSection(child: Profile, everyone: [Person]) {
  var is_inviting = false

  <section>
    <header>
      <h2>"Parents"</h2>
      <button on.click={@is_inviting = true}>"Invite a new parent"</button>
    </header>
    if child.parents.is_empty() {
      <p class="empty">"Nobody at home can read {child.details.name}'s reports yet."</p>
    }
    <ul class="list parents">
      for parent in child.parents {
        <ParentRow
          child={child}
          parent={parent}
          account={everyone.first_where(it => it.id == parent.id)}
        />
      }
    </ul>
    <LinkForm child={child} everyone={everyone}/>
  </section>
  if @is_inviting {
    <InviteDialog child={child} on.close={@is_inviting = false}/>
  }
}

view ParentRow(child: Profile, parent: Parent, account: Person?) {
  fn remove() {
    detail: Text = "They won't be able to read any of {child.details.name}'s reports."
    if await dialog.confirm(
      "Remove {parent.name}?",
      detail,
      accept: "Remove",
      is_destructive: true,
    ) {
      await Server.parents.unlink(child.id, parent.id)
    }
  }

  <li>
    <Avatar name={parent.name}/>
    <div>
      <p>{parent.name}</p>
      if account is some(person) {
        <small>
          {person.email}
          if person.is_invited { " (invited)" }
        </small>
        if person.role is not :parent {
          <span class="badge">{wording.role_label(person.role)}</span>
        }
      }
    </div>
    <button class="ghost" aria-label="Remove {parent.name}" on.click={await remove()}>
      "Remove"
    </button>
  </li>
}

// Staff can read every child's report, so a director should see who they are.
fn option_label(person: Person) -> Text {
  label: Text = "{person.name} ({person.email})"
  if person.role is :parent { label } else { "{label} · {wording.role_label(person.role)}" }
}

view LinkForm(child: Profile, everyone: [Person]) {
  var search = ""
  live options = everyone
    .filter(person => not person.is_disabled and not child.parents.any(it => it.id == person.id))
    .map(person => combobox.Option { value: person.id, label: option_label(person) })
    .filter(option => text_search.contains(option.label, @search))

  // allow(unchecked-edit): This only adds a parent, and starts out blank.
  <form
    class="row"
    on.submit={
      await Server.parents.link(child.id, form)
      form.reset()
    }
  >
    <div>
      <combobox.SearchableSelect
        name="parent_id"
        aria-label="Someone who has an account"
        placeholder="Someone who has an account"
        required
        options={@options}
        on.search={@search = value}
      />
    </div>
    <button>"Add as a parent"</button>
  </form>
}

view InviteDialog(child: Profile, on.close) {
  <dialog.Dialog aria-label="Invite a parent" on.close={on.close()}>
    <form
      on.submit={
        await Server.parents.invite(child.id, form)
        toasts.show("The invitation is on its way.", kind: :success)
        on.close()
      }
    >
      <hgroup>
        <h2>"Invite a parent"</h2>
        <p>"Whoever has this address will be able to read {child.details.name}'s reports."</p>
      </hgroup>
      <Field label="Their name" name="name" required autofocus autocomplete="off"/>
      <Field label="Their email" name="email" type="email" required autocomplete="off"/>
      <footer>
        <button class="primary">"Send invitation"</button>
        <button type="button" on.click={on.close()}>"Cancel"</button>
      </footer>
    </form>
  </dialog.Dialog>
}
