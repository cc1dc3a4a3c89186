// The picture of the school, at one point in a day.
import ../day { Day }
import ../frames { Beat, Frame, Prop, frame_at }
import ../moves { setting }
import ../story
import ../words { Person, Place }
import ./cast { Pose, PropDrawing, Pupil, Sparks }
import ./newt { Newt, Teapot }
import ./school { Grounds, School, room }
import ./staging { Position }

pub view Scene(day: Day, growths: Int, beat: Beat) {
  frame = frame_at(day, growths, beat)
  camera = staging.camera(frame)

  <svg viewBox="0 0 {school.width} {school.height}" role="img" aria-label={description(frame)}>
    <g class="camera" style.transform="translate({camera.x}px, {camera.y}px) scale({camera.scale})">
      <Grounds hour={frame.hour}/>
      <School hour={frame.hour}/>
      for place in Place.all { <RoomName place={place}/> }
      <Props props={frame.props} are_in_use={false}/>
      <Placed at={staging.newt_position(frame)}>
        if frame.is_teapot {
          <Teapot/>
        } else {
          <Newt
            is_asleep={day.is_quiet() or beat == :night}
            snores_ahead={staging.is_below_blackboard(frame)}
          />
        }
      </Placed>
      for place in Place.all { <RoomSigns day={day} place={place}/> }
      <Props props={frame.props} are_in_use={true}/>
      if frame.step is some(step) {
        <Placed at={staging.pupil_position(step.place, 0)}>
          <Pupil person={step.person} pose={:casting}/>
          <Sparks/>
        </Placed>
      } else if beat == :closing and not day.is_quiet() {
        <Ringleaders frame={frame} place={frame.newt_place} pose={:innocent}/>
      } else {
        <Ringleaders frame={frame} place={:library} pose={:plotting}/>
      }
    </g>
  </svg>
}

fn description(frame: Frame) -> Text {
  size = if frame.is_shrunk {
    "is tiny"
  } else {
    "is the size of {story.newt_sizes[frame.growths].comparison}"
  }

  disguise = if frame.is_teapot { " It’s a teapot." } else { "" }
  "The school at {frame.hour.name}. The newt is in the {frame.newt_place.name}, and {size}.{disguise}"
}

// Whatever is in it glides to each new position.
view Placed(at: Position, children: view()) {
  <g class="moving" style.transform="translate({at.x}px, {at.y}px) scale({at.scale})">children()</g>
}

// A prop is behind the newt until it's used, and then in front. Both layers have every prop, so
// that it can glide from its home as it changes layer.
view Props(props: [Prop], are_in_use: Bool) {
  for prop in props {
    <g class.unseen={prop.is_in_use != are_in_use}>
      <Placed at={staging.prop_position(prop)}><PropDrawing thing={prop.thing}/></Placed>
    </g>
  }
}

view Ringleaders(frame: Frame, place: Place, pose: Pose) {
  mina: Person = if frame.is_mortarboard_worn { :teacher } else { :first_year }

  <Placed at={staging.pupil_position(place, 0)}><Pupil person={:prefect} pose={pose}/></Placed>
  <Placed at={staging.pupil_position(place, 1)}><Pupil person={mina} pose={pose}/></Placed>
}

view RoomName(place: Place) {
  inside = room(place)

  <text class="room-name" x={inside.left + 6.0} y={inside.floor - 97.0}>{place.label}</text>
}

view RoomSigns(day: Day, place: Place) {
  canceled = day.canceled.filter(it => setting(it.lesson, day.number).place == place)
  inside = room(place)

  <g
    class="signs signs-{place.name}"
    transform="translate({inside.left} {inside.floor - school.room_height})"
  >
    for i, cancellation in canceled {
      <g class="canceled" transform="translate({inside.width - 84.0} {28 + i * 23}) rotate(-3)">
        <rect x="-80" y="-11" width="160" height="21" rx="2"/>
        <text y="4">"No {cancellation.lesson.title}"</text>
      </g>
    }
  </g>
}
