// The pupils and their props. Each stands on y = 0, and the pupils face right.
import ../words { Person, Thing }

pub type Pose = casting | innocent | plotting

pub view Pupil(person: Person, pose: Pose) {
  <g class="figure pupil-{person.name}">
    if person == :ghost {
      <path
        class="robe"
        d="M -7 -38 h 14 q 7 14 6 32 l -6 -5 l -5 6 l -5 -6 l -6 6 l -7 -3 q 6 -12 9 -30 z"
      />
    } else {
      <path class="ink" d="M -8 0 h 7 v -5 h -6 z M 2 0 h 9 l -3 -5 h -6 z"/>
      <path class="robe" d="M -7 -37 h 14 l 7 33 h -28 z"/>
      <path class="scarf" d="M -8 -38 h 16 v 5 h -10 v 14 h -5 z"/>
    }
    <Head person={person}/>
    match pose {
      :casting => {
        <path class="robe" d="M 2 -33 l 16 -6 l 3 9 l -17 4 z"/>
        <path class="wand" d="M 20 -35 l 15 -10"/>
        <circle class="face" cx="21" cy="-35" r="3"/>
      }
      :innocent => <ellipse class="halo" cy="-87" rx="12" ry="3.5"/>
      :plotting => <path
        class="book"
        d="M 4 -34 l 10 4 l 11 -6 v 15 l -11 6 l -10 -4 z M 14 -30 v 15"
      />
    }
  </g>
}

// The teacher is the first-year in a different hat.
view Head(person: Person) {
  if person is :first_year | :teacher {
    <circle class="hair" cx="-13" cy="-45" r="6"/>
    <circle class="hair" cx="13" cy="-45" r="6"/>
  }
  if person == :ghost { <ellipse class="robe" cy="-37" rx="13" ry="4"/> }
  <circle class="face" cy="-48" r="11"/>
  <path class="hair" d="M -11 -48 a 11 11 0 0 1 22 -2 q -12 0 -17 -5 z"/>
  <path class="features" d="M -1 -48 v 1.5 M 6 -48 v 1.5 M -1 -42.5 q 4 2.5 7 -1"/>
  if person == :prefect {
    <path class="spectacles" d="M 2 -47 a 3.5 3.5 0 1 1 0 -0.1 m 1 0 a 3.5 3.5 0 1 0 0 -0.1"/>
    <path class="gold" d="M 3 -28 h 6 v 4 l -3 3 l -3 -3 z"/>
  }
  if person == :teacher {
    <g transform="translate(0 -54)"><Mortarboard/></g>
  } else {
    <path
      class="robe"
      d="M -17 -54 q 5 -4 9 -4 q 2 -14 -4 -22 q 16 4 21 22 q 5 0 8 4 q -17 3 -34 0 z"
    />
  }
}

view Mortarboard() {
  <path
    class="ink"
    d="M -11 0 v -10 h 22 v 10 q -11 -3 -22 0 z M -22 -11 l 22 -8 l 22 8 l -22 6 z"
  />
  <path class="tassel" d="M 0 -12 l -17 2 v 12"/>
}

pub view PropDrawing(thing: Thing) {
  <g class="figure prop-{thing.name}">
    match thing {
      :pumpkin => {
        <path class="stalk" d="M -2 -22 q 0 -7 5 -9 l 2 3 q -3 2 -3 6 z"/>
        <ellipse class="rind" cy="-12" rx="17" ry="12"/>
        <ellipse class="rind" cy="-12" rx="10" ry="12"/>
        <ellipse class="rind" cy="-12" rx="3.5" ry="12"/>
      }
      :mirror => {
        <path class="gold" d="M -11 0 l 8 -8 h 6 l 8 8 z"/>
        <ellipse class="gold" cy="-33" rx="15" ry="27"/>
        <ellipse class="silver" cy="-33" rx="11" ry="23"/>
        <path class="shine" d="M -5 -32 l 9 -13 M -4 -22 l 9 -13"/>
      }
      :ruler => <path
        class="gold"
        d="M -6 0 v -72 h 12 v 72 z M -6 -12 h 7 m -7 -12 h 7 m -7 -12 h 7 m -7 -12 h 7 m -7 -12 h 7"
      />
      :mortarboard => <Mortarboard/>
      :newt | :teapot | :clock => {}
    }
  </g>
}

// A burst of stars at the tip of the wand.
pub view Sparks() {
  for i in 0..7 {
    <g transform="translate(36 -46) rotate({i * 24 - 70})">
      <path
        class="spark"
        style.animation-delay="{i * 3 % 7 * -110}ms"
        d="M 0 -6 l 1.7 4.3 l 4.3 1.7 l -4.3 1.7 l -1.7 4.3 l -1.7 -4.3 l -4.3 -1.7 l 4.3 -1.7 z"
      />
    </g>
  }
}
