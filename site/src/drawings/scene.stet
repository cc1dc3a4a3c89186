// The picture of the school, with the newt in it.
import ../day { Day }
import ../story
import ../tricks { outcome }
import ../words { Place }
import ./newt { Newt }
import ./school { Grounds, School, room }

pub view Scene(day: Day, growths: Int) {
  newt_place = outcome(day.steps())?.newt_place else Place.classroom

  <svg
    viewBox="0 0 {school.width} {school.height}"
    role="img"
    aria-label="The school. The newt is in the {newt_place.name}, and is the size of {story.newt_sizes[growths].comparison}."
  >
    <Grounds hour={:dusk}/>
    <School hour={:dusk}/>
    <Placed at={newt_position(newt_place, newt_scale(growths))}>
      <Newt is_asleep={day.is_quiet()}/>
    </Placed>
    for place in Place.all { <RoomSigns day={day} place={place}/> }
  </svg>
}

data Position { x: F64, y: F64, scale: F64 = 1.0 }

// Whatever is in it glides to each new position.
view Placed(at: Position, children: view()) {
  <g class="moving" style.transform="translate({at.x}px, {at.y}px) scale({at.scale})">children()</g>
}

// The newt goes from a sofa to the whole school by the same factor each time.
fn newt_scale(growths: Int) -> F64 {
  if growths == 0 { 0.2 } else { 0.72 * 1.158.pow(F64(growths - 1)) }
}

// The newt's nose is in its room for as long as the rest of it still fits in the picture.
fn newt_position(place: Place, scale: F64) -> Position {
  x = min(room(place).left + 84.0, school.width - 12.0 - newt.length * scale)
  y = max(room(place).floor, newt.height * scale + 8.0)
  Position { x, y, scale }
}

view RoomSigns(day: Day, place: Place) {
  canceled = day.canceled.filter(cancellation => cancellation.lesson.place == place)
  inside = room(place)

  <g class="signs signs-{place.name}" transform="translate({inside.left} {inside.floor - 112.0})">
    <text class="room-name" x="7" y="17">{place.label}</text>
    for i, cancellation in canceled {
      <g class="canceled" transform="translate({inside.width / 2.0} {36 + i * 23}) rotate(-3)">
        <rect x="-80" y="-11" width="160" height="21" rx="2"/>
        <text y="4">"No {cancellation.lesson.title}"</text>
      </g>
    }
  </g>
}
