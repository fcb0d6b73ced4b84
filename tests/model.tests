// A slow, plain version of the package, written from README.md and NOTES.md. It shares only the
// public types with the real one, and has to stay that way. agreement.tests compares the two.
// This works in floats, so whole_pixels.tests is a separate model for questions of rounding.
import thumbs { Button, Control, Direction, Hand, Rectangle, Rest, Screen, Zone }
import vectors { Vec2, vec2 }

// A finger that owns something. `degrees` is the way that a pad is pressed, clockwise from the
// right. `thumb` is none on a stick that a layout change has stopped.
pub data Finger {
  name: Text,
  center: Vec2<F64>,
  thumb: Vec2<F64>?,
  degrees: Int? = none,
  can_roll: Bool = true,
}

pub data Model {
  layout: List<Control>,
  screen: Screen,
  hand: Hand,
  zones: Map<Text, Zone> = Map(),
  rests: List<Rest> = [],
  trims: Map<Text, F64> = Map(),
  fingers: Map<Int, Finger> = Map(),
  resting: List<Int> = [],
}

fn Model.named(self, name: Str) -> Control? { @layout.first_where(control => control.name == name) }

pub fn Model.radius(self, control: Control) -> F64 {
  control.diameter * @screen.pixels_per_mm / 2.0
}

pub fn Model.home(self, control: Control) -> Vec2<F64> {
  left = @screen.insets.left
  right = @screen.width - @screen.insets.right
  top = @screen.insets.top
  bottom = @screen.height - @screen.insets.bottom
  anchor = control.place.anchor.name
  inward = vec2(control.place.x, control.place.y) * @screen.pixels_per_mm
  radius = @radius(control)
  x = along(left, right, anchor.contains("left"), anchor.contains("right"), inward.x, radius)
  y = along(top, bottom, anchor.contains("top"), anchor.contains("bottom"), inward.y, radius)
  vec2(if @hand == :left and control.place.is_mirrored { right - (x - left) } else { x }, y)
}

fn along(low: F64, high: F64, is_low: Bool, is_high: Bool, inward: F64, radius: F64) -> F64 {
  middle = low + (high - low) / 2.0
  if high - low < 2.0 * radius { return middle }
  wanted = if is_low { low + inward } else if is_high { high - inward } else { middle + inward }
  min(max(wanted, low + radius), high - radius)
}

pub fn Model.zone_of(self, control: Control) -> Rectangle? {
  zone = try @zones.get(control.name)
  width = @screen.width - @screen.insets.left - @screen.insets.right
  height = @screen.height - @screen.insets.top - @screen.insets.bottom
  if width <= 0.0 or height <= 0.0 { return none }
  is_flipped = @hand == :left and control.place.is_mirrored
  Rectangle {
    left: @screen.insets.left + width * if is_flipped { 1.0 - zone.right } else { zone.left },
    top: @screen.insets.top + height * zone.top,
    right: @screen.insets.left + width * if is_flipped { 1.0 - zone.left } else { zone.right },
    bottom: @screen.insets.top + height * zone.bottom,
  }
}

pub fn Model.area_of(self, rest: Rest) -> Rectangle {
  Screen { width, height, pixels_per_mm, insets } = @screen
  anchor = rest.place.anchor.name
  inward = vec2(rest.place.x, rest.place.y) * pixels_per_mm
  var x = (insets.left + width - insets.right) / 2.0 + inward.x
  var y = (insets.top + height - insets.bottom) / 2.0 + inward.y
  if anchor.contains("left") { x = insets.left + inward.x }
  if anchor.contains("right") { x = width - insets.right - inward.x }
  if anchor.contains("top") { y = insets.top + inward.y }
  if anchor.contains("bottom") { y = height - insets.bottom - inward.y }
  if @hand == :left and rest.place.is_mirrored { x = width - insets.right - (x - insets.left) }
  size = vec2(rest.width, rest.height) * pixels_per_mm
  corner = vec2(x, y) - size / 2.0
  Rectangle { left: corner.x, top: corner.y, right: corner.x + size.x, bottom: corner.y + size.y }
}

fn holds(area: Rectangle, point: Vec2<F64>) -> Bool {
  not (point.x < area.left or point.x > area.right or point.y < area.top or point.y > area.bottom)
}

fn Model.radii(self, control: Control, point: Vec2<F64>) -> F64 {
  (point - @home(control)).length() / @radius(control)
}

fn Model.chosen(self, among: [Control], point: Vec2<F64>) -> Control? {
  for control in reverse among {
    if (point - @home(control)).length() <= @radius(control) { return control }
  }

  var best: Control? = none
  for control in among {
    limit = @radius(control) + control.reach * @screen.pixels_per_mm
    if @zones.has(control.name) or (point - @home(control)).length() > limit { continue }
    if best is some(rival) and @radii(rival, point) < @radii(control, point) { continue }
    best = control
  }

  if best is not none { return best }
  for control in reverse among {
    if @zone_of(control) is some(area) and holds(area, point) { return control }
  }

  none
}

pub fn Model.let_go(edit self, id: Int) {
  _ = @fingers.swap_remove(id)
  @resting.retain(other => other != id)
}

pub fn Model.touch(edit self, id: Int, point: Vec2<F64>) {
  @let_go(id)
  is_on_a_face = @layout.any(control => (point - @home(control)).length() <= @radius(control))
  if not is_on_a_face and @rests.any(rest => holds(@area_of(rest), point)) {
    @resting.push(id)
    return
  }

  control = @chosen(@layout, point) else return
  if control.kind is not :button(_) and @finger_on(control.name) is not none { return }
  floats = control.kind is :stick(stick) and stick.centering != :fixed
  center = if floats { point } else { @home(control) }
  @fingers[id] = Finger { name: control.name, center, thumb: point }
  if control.kind is :pad(_) { @move(id, point) }
}

pub fn Model.move(edit self, id: Int, point: Vec2<F64>) {
  var finger = @fingers.get(id) else return
  control = @named(finger.name) else panic("a finger's control is in the layout")
  if finger.thumb is none { return }
  finger.thumb = point
  offset = point - finger.center
  radius = @radius(control)
  match control.kind {
    :stick(stick) => if stick.centering == :dragged and offset.length() > radius {
      finger.center = point - offset * (radius / offset.length())
    }
    :pad(pad) => {
      sector = if pad.ways == :four { 90 } else { 45 }
      degrees = heading(offset, sector, finger.degrees)
      dead = radius * pad.dead_zone * if finger.degrees == degrees { 0.75 } else { 1.0 }
      finger.degrees = if offset.length() <= dead { none } else { degrees }
    }
    :button(none) => {}
    :button(some(_)) => {
      group = @group_of(control)
      if finger.can_roll
          and @chosen(group, point) is some(next)
          and @radii(next, point) < 0.85 * @radii(control, point) {
        finger.name = next.name
      }
    }
  }

  @fingers[id] = finger
}

fn heading(offset: Vec2<F64>, sector: Int, held: Int?) -> Int {
  degrees = offset.y.atan2(offset.x).to_degrees()
  if held is some(was) and degrees_apart(degrees, was) <= F64(sector) / 2.0 + 7.0 { return was }
  var best = 0
  for other in 0..360 by sector {
    if degrees_apart(degrees, other) < degrees_apart(degrees, best) { best = other }
  }

  best
}

fn degrees_apart(a: F64, b: Int) -> F64 {
  apart = (a - F64(b)).floor_mod(360.0)
  min(apart, 360.0 - apart)
}

fn Model.group_of(self, control: Control) -> List<Control> {
  @layout.filter(other => other.kind == control.kind)
}

fn Model.is_undisturbed(self, was: Control, after: Model, now: Control) -> Bool {
  (after.screen.width, after.screen.height) == (@screen.width, @screen.height)
    and after.radius(now) == @radius(was)
    and (after.home(now) - @home(was)).length() < 0.01
    and Control { ..now, place: was.place } == was
}

fn is_unmoved(was: Rectangle?, now: Rectangle?) -> Bool {
  (some(a), some(b)) = (was, now) else return was == now
  shifts = [a.left - b.left, a.top - b.top, a.right - b.right, a.bottom - b.bottom]
  shifts.all(shift => shift.abs() < 0.01)
}

// Takes on all of the wanted model but its fingers.
pub fn Model.rearrange(edit self, wanted: Model) {
  var after = Model { ..wanted, fingers: Map(), resting: @resting }
  for id, finger in @fingers {
    was = @named(finger.name) else panic("a finger's control is in the layout")
    now = after.named(finger.name) else continue
    if @is_undisturbed(was, after, now) {
      group = @group_of(was)
      new_group = after.group_of(now)
      var kept = finger
      if group.size != new_group.size { kept.can_roll = false }
      for at, button in group {
        if kept.can_roll {
          kept.can_roll = @is_undisturbed(button, after, new_group[at])
            and @zones.get(button.name) == after.zones.get(button.name)
            and is_unmoved(@zone_of(button), after.zone_of(new_group[at]))
        }
      }

      after.fingers[id] = kept
    } else if was.kind is :stick(_) and now.kind is :stick(_) {
      after.fingers[id] = Finger { name: now.name, center: after.home(now), thumb: none }
    }
  }

  self = after
}

pub fn Model.finger_on(self, name: Str) -> Finger? {
  @fingers.values().first_where(finger => finger.name == name)
}

pub fn Model.tilt(self, name: Str) -> Vec2<F64> {
  control = @named(name) else return Vec2.zero()
  :stick(stick) = control.kind else return Vec2.zero()
  finger = @finger_on(name) else return Vec2.zero()
  offset = ((finger.thumb else finger.center) - finger.center) / @radius(control)
  length = ((offset.length() - stick.dead_zone) / (1.0 - stick.dead_zone)).clamp(0.0, 1.0)
  if length == 0.0 { return Vec2.zero() }
  pushed = vec2(offset.x, -offset.y).normalize_or_zero() * length
  trim = @trims.get(name) else 0.0
  steered = pushed + vec2(if length >= 0.5 { trim } else { trim * length / 0.5 }, 0.0)
  steered / max(steered.length(), 1.0)
}

pub fn Model.down(self) -> Set<Button> {
  var down = Set<Button>()
  for _, finger in @fingers {
    if @named(finger.name)?.kind is some(:button(_)) { down.add(:button(finger.name)) }
    degrees = finger.degrees else continue
    for at, direction in [Direction.right, :down, :left, :up] {
      if degrees_apart(F64(degrees), at * 90) <= 45.0 { down.add(:pad(finger.name, direction)) }
    }
  }

  down
}
