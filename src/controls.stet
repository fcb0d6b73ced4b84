// The private helpers behind the calls in thumbs.stet.
part of thumbs

// ## Touches

fn checked_point(x: F64, y: F64) -> Point {
  if Coordinate.of(x) is none or Coordinate.of(y) is none { fail BadPosition { x, y } }
  vec2(x, y)
}

fn Controls.is_on_rest(self, point: Point) -> Bool {
  @rests.any(rest => rest.area_on(@screen, @hand).contains(point))
}

fn Controls.grip_on(self, name: Str) -> read Grip? {
  claim (result is not none) == any finger: Int { @owned_by(finger) == name }
  claim if result is some(found) {
    found.control.name == name and any _, held in @grips { identical(held, found) }
  }

  for _, held in @grips {
    if held.control.name == name { return held }
  }

  none
}

fn Controls.let_go(edit self, finger: Int, cause: Cause) {
  _ = @grips.swap_remove(finger)
  _ = @resting.swap_remove(finger)
  @presses.settle(held_buttons(@grips), cause)
}

fn held_buttons(grips: Map<Int, Grip>) -> List<Button> {
  claim every pressable: Button { result.has(pressable) == is_held(grips, pressable) }

  grips.values().flat_map(held => held.buttons())
}

// ## Layout changes

fn check_names(controls: [Control]) {
  claim succeeds == has_unique_names(controls)

  for at, control in controls {
    if controls[..at].any(earlier => earlier.name == control.name) {
      fail DuplicateName { name: control.name }
    }
  }
}

fn Controls.rearrange(
  edit self,
  controls: [Control],
  zones: Map<Text, Zone>,
  screen: Screen,
  hand: Hand,
) {
  proved require has_unique_names(controls), are_valid(zones)

  claim @spares_the_unchanged(old self)

  is_same_glass = screen.width == @screen.width and screen.height == @screen.height
  placed = List.filled_by(controls.size, at => {
    steadied(place_on(screen, hand, controls[at], zones.get(controls[at].name)), @placed, at)
  })

  prove every i, control in controls {
    every was in @placed {
      if was.is_nearly_same_ignoring_zone(
        place_on(screen, hand, control, zones.get(control.name))
      ) {
        placed[i].is_same_ignoring_zone(was)
      }
    }
  }

  prove every _, held in @grips {
    every was in @placed { was.name != held.control.name or was == held.control }
  }

  @grips = carried_over(@grips, @placed, placed, is_same_glass)
  @placed = placed
  @controls = controls
  @zones = zones
  @screen = screen
  @hand = hand
  @presses.settle(held_buttons(@grips), :layout_changed)
}

fn carried_over(
  grips: Map<Int, Grip>,
  before: [Placed],
  placed: [Placed],
  is_same_glass: Bool,
) -> Map<Int, Grip> {
  proved require every _, held in grips { held.hold.suits(held.control) }
  proved require every control in placed { control.is_in_range() }

  claim every finger: Int {
    identical(
      result.get(finger),
      if grips.get(finger) is some(held) {
        held.carried_over(before, placed, is_same_glass)
      } else {
        none
      },
    )
  }

  var kept = Map<Int, Grip>()
  for finger, held in grips {
    if held.carried_over(before, placed, is_same_glass) is some(carried) { kept[finger] = carried }
  }

  kept
}
