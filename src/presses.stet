// Keeps the buttons that are down, and reports each change to them. Nothing else can write a
// Change, so this file alone is responsible for pairing every press with one release.

pub type Direction = up | down | left | right

// Something that can be pressed: a button or one of a pad's directions, by the control's name.
pub type Button = button(Text) | pad(Text, Direction)

// Why a button was released. An action that happens on release should only follow `lifted`.
pub type Cause = lifted | moved | canceled | layout_changed

pub type Change = pressed(Button) | released(Button, Cause)

pub type Presses {
  pub readonly down: Set<Button> = Set(),
  pub readonly pending: List<Change> = [],
  // The changes that `take_changes` has returned so far.
  pub readonly taken: ProofOnly<List<Change>> = proof_only([]),
}
  claim every button: Button { takes_turns(@taken + @pending, button) }
  claim every button: Button { @down.has(button) == ends_pressed(@taken + @pending, button) }

pub fn Presses.new() -> Presses { Presses {} }

// Releases and presses whatever it takes to leave just the `held` buttons down. The releases come
// first, so that a caller never sees the old and the new down together.
pub fn Presses.settle(edit self, held: [Button], cause: Cause) {
  claim every button: Button { @down.has(button) == held.has(button) }
  claim identical(@taken, old @taken) and (old @pending).is_prefix_of(@pending)
  claim @reports_only_differences(old self, cause)

  were_down = @down
  for button in were_down {
    invariant every other: Button {
      if @down.has(other) { held.has(other) or _rest.has(other) }
    }

    invariant every other: Button {
      if @down.has(other) {
        were_down.has(other)
      } else {
        not (were_down.has(other) and held.has(other))
      }
    }

    invariant @reports_only_differences(old self, cause)

    if not held.has(button) { @release(button, cause) }
  }

  for at, button in held {
    invariant every other: Button {
      if @down.has(other) { held.has(other) }
    }

    invariant every i in 0..at { @down.has(held[i]) }
    invariant every other: Button {
      if were_down.has(other) and held.has(other) { @down.has(other) }
    }

    invariant @reports_only_differences(old self, cause)

    @press(button)
  }
}

fn Presses.press(edit self, button: Button) {
  claim every other: Button {
    @down.has(other) == (other == button or (old @down).has(other))
  }

  claim identical(@taken, old @taken)

  if @down.has(button) { return }
  @down.add(button)
  @pending.push(:pressed(button))
}

fn Presses.release(edit self, button: Button, cause: Cause) {
  claim every other: Button {
    @down.has(other) == (other != button and (old @down).has(other))
  }

  claim identical(@taken, old @taken)

  if not @down.has(button) { return }
  _ = @down.swap_remove(button)
  @pending.push(:released(button, cause))
}

pub fn Presses.take_changes(edit self) -> List<Change> {
  claim result == old @pending and @pending.is_empty()
  claim @taken == old @taken + result and @down == old @down

  @taken = proof_only(@taken + @pending)
  replace(edit @pending, [])
}

// Whether each change since `before` is of a button that's now the other way, so that none was
// released only to be pressed again, and whether each release has this cause.
pub spec fn Presses.reports_only_differences(self, before: Presses, cause: Cause) -> Bool {
  every at in before.pending.size..@pending.size {
    match @pending[at] {
      :pressed(button) => @down.has(button) and not before.down.has(button)
      :released(button, why) => before.down.has(button) and not @down.has(button) and why == cause
    }
  }
}

pub proof fn with_no_differences_nothing_is_reported(now: Presses, before: Presses, cause: Cause) {
  require now.reports_only_differences(before, cause)
  require every button: Button { now.down.has(button) == before.down.has(button) }

  claim now.pending.size <= before.pending.size
}

// Whether the last thing that happened to the button was a press.
pub spec fn ends_pressed(changes: [Change], button: Button) -> Bool {
  last = changes.last() else return false
  match last {
    :pressed(changed) if changed == button => true
    :released(changed, _) if changed == button => false
    else => ends_pressed(changes[..changes.size - 1], button)
  }
}

// Whether the button's changes go press, release, press, release and so on.
pub spec fn takes_turns(changes: [Change], button: Button) -> Bool {
  last = changes.last() else return true
  earlier = changes[..changes.size - 1]
  takes_turns(earlier, button) and match last {
    :pressed(changed) => changed != button or not ends_pressed(earlier, button)
    :released(changed, _) => changed != button or ends_pressed(earlier, button)
  }
}
