// The two halves of a room's screen. A wide window shows both, and a narrow one shows one of them,
// with buttons to switch.

table Half | label: Str {
  roster   | "Who's here"
  entries  | "Entries"
}

// room_halves.css hides the other half at this same width.
const narrow_window = "(max-width: 52rem)"

// Which half a narrow window shows. That's the one that was last picked or used, except that only
// a pick can hide a half-typed entry, and only until the window next narrows.
helper half_to_show(is_entry_begun: Bool) {
  pub var half = Half.roster

  pub fn pick(picked: Half) { @half = picked }

  pub fn use(used: Half) {
    if used is :entries or not is_entry_begun { pick(used) }
  }

  // A keyboard resizes a window that's already narrow, and that mustn't undo a pick.
  task keep_entry_in_view {
    run while is_entry_begun

    loop {
      had_both_halves = not Window.matches_media(narrow_window)
      await Window.wait_for(["resize"])
      if had_both_halves { pick(:entries) }
    }
  }
}

pub view RoomHalves(is_entry_begun: Bool, roster: view(), entries: view()) {
  live shown = half_to_show(is_entry_begun)

  <div class="segmented">
    for half in Half.all {
      <button aria-pressed={half == @shown.half} on.click={@shown.pick(half)}>{half.label}</button>
    }
  </div>
  <div class="halves">
    for half in Half.all {
      <div class.chosen={half == @shown.half} on.focusin={@shown.use(half)}>
        match half {
          :roster => roster()
          :entries => entries()
        }
      </div>
    }
  </div>
}
