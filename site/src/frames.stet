// What the picture shows at each point in the replay of a day.
import ./day { Day }
import ./moves { newt_room }
import ./tricks { Step, outcome }
import ./words { Hour, Place, Thing }

// `night` comes after the day has closed, while the pupils are reading the new rulebook.
pub type Beat = opening | step(index: Size) | closing | night

pub type Bulk = shrunk | usual | enlarged

pub data Prop { key thing: Thing, place: Place, bulk: Bulk = :usual, is_in_use: Bool = false }

// `step` is the spell that's being cast, and the rest is how things stand just after it.
pub data Frame {
  hour: Hour,
  step: Step?,
  newt_place: Place,
  growths: Int,
  is_teapot: Bool,
  is_shrunk: Bool,
  is_mortarboard_worn: Bool,
  props: List<Prop>,
}

// `growths` is how many times the newt had grown by the end of the day.
pub fn frame_at(day: Day, growths: Int, beat: Beat) -> Frame {
  steps = day.steps()
  (done, hour) = match beat {
    :opening => (0, Hour.midnight)
    :step(index) => (index + 1, steps[index].hour)
    :closing => (steps.size, Hour.dusk)
    :night => (steps.size, Hour.midnight)
  }

  situation = outcome(steps[..done], newt_room(day.number)) else panic("a plan works at every step")
  is_yet_to_grow = not day.is_quiet() and situation.stage is not :big_teapot | :bigger_newt
  step: Step? = if beat is :step(index) { steps[index] } else { none }

  // From the step after the one that fetches it until night, the mortarboard is part of its wearer.
  is_mortarboard_worn =
    situation.has_mortarboard and step?.trick != :wear_mortarboard and beat != :night
  var props = props_after(if step is none { [] } else { steps[..done] }, day.number)
  if is_mortarboard_worn { props.retain(prop => prop.thing != :mortarboard) }

  Frame {
    hour,
    step,
    newt_place: situation.newt_place,
    growths: if is_yet_to_grow { growths - 1 } else { growths },
    is_teapot: situation.stage.is_teapot(),
    is_shrunk: situation.stage == :small_newt,
    is_mortarboard_worn,
    props,
  }
}

// The newt, the teapot that it turns into, and the clock are drawn in other ways.
const props_at_home = [
  Prop { thing: :pumpkin, place: :greenhouse },
  Prop { thing: :mirror, place: :library },
  Prop { thing: :ruler, place: :classroom },
  Prop { thing: :mortarboard, place: :tower },
]

fn props_after(steps: [Step], day: Int) -> List<Prop> {
  var props = props_at_home.filter(prop => prop.thing.first_day <= day)
  for edit prop in props {
    for step in steps.filter(step => step.trick.thing == prop.thing) {
      prop.place = step.place
      prop.is_in_use = true
      if step.trick == :grow_pumpkin { prop.bulk = :enlarged }
      if step.trick == :shrink_ruler { prop.bulk = :shrunk }
    }
  }

  props
}
