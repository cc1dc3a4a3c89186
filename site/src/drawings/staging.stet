// Where everything stands in the picture, and where the camera points.
import ../frames { Frame, Prop }
import ../words { Place }
import ./newt
import ./school { room }

pub data Position { x: F64, y: F64, scale: F64 = 1.0 }

// The newt goes from a sofa to the whole school by the same factor each time.
fn newt_scale(frame: Frame) -> F64 {
  if frame.growths == 0 or frame.is_shrunk { 0.2 } else { 0.72 * 1.158.pow(F64(frame.growths - 1)) }
}

// The newt's nose is in its room for as long as the rest of it still fits in the picture.
pub fn newt_position(frame: Frame) -> Position {
  (inside, scale) = (room(frame.newt_place), newt_scale(frame))
  x = min(inside.left + 104.0, school.width - 12.0 - newt.length * scale)
  Position { x, y: max(inside.floor, newt.height * scale + 8.0), scale }
}

// Whether the blackboard is just over the newt's head, where its snores would otherwise go.
pub fn is_below_blackboard(frame: Frame) -> Bool {
  frame.newt_place == :classroom and newt_scale(frame) < 1.6
}

pub fn pupil_position(place: Place, rank: Int) -> Position {
  Position { x: room(place).left + 24.0 + 42.0 * F64(rank), y: room(place).floor - 1.0 }
}

pub fn prop_position(prop: Prop) -> Position {
  inside = room(prop.place)
  x = if prop.is_in_use { inside.left + 86.0 } else { inside.left + inside.width - 52.0 }
  scale = match prop.bulk {
    :shrunk => 0.4
    :usual => 1.0
    :enlarged => 1.8
  }

  Position { x, y: inside.floor - 1.0, scale }
}

// The camera closes in on each spell, but less as the newt gets too big for a close-up.
pub fn camera(frame: Frame) -> Position {
  step = frame.step else return Position { x: 0.0, y: 0.0 }
  inside = room(step.place)
  scale = (school.width / (newt.length * newt_scale(frame) + 280.0)).clamp(1.0, 2.0)
  x = school.width * 0.3 - (inside.left + 50.0) * scale
  y = school.height * 0.75 - inside.floor * scale

  Position {
    x: x.clamp(school.width * (1.0 - scale), 0.0),
    y: y.clamp(school.height * (1.0 - scale), 0.0),
    scale,
  }
}
