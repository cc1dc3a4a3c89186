import ./games { careful_term }
import ./rules { Rule }
import ./year { Decision, Year }

fn frames_of(decisions: [Decision]) -> List<Frame> {
  year = Year.replay(decisions)
  day = year.today()
  beats = [Beat.opening] + List.filled_by(day.steps().size, i => Beat.step(i)) + [Beat.closing]
  beats.map(beat => frame_at(day, year.growths_by(day.number), beat))
}

test "the pumpkin grows in the greenhouse, and follows the newt to the kitchen" {
  frames = frames_of(careful_term()[..2])
  expect frames.map(frame => frame.hour) == [:midnight, :midnight, :dawn, :noon, :dusk]
  expect frames.map(frame => frame.newt_place)
    == [:classroom, :classroom, :kitchen, :kitchen, :kitchen]
  expect frames.map(frame => frame.growths) == [2, 2, 2, 3, 3]
  expect frames.map(frame => frame.props[0].bulk)
    == [:usual, :enlarged, :enlarged, :enlarged, :usual]
  expect frames.map(frame => frame.props[0].place)
    == [:greenhouse, :greenhouse, :greenhouse, :kitchen, :greenhouse]
}

test "the newt grows while it's a teapot" {
  frames = frames_of(careful_term()[..3])
  expect frames.map(frame => frame.is_teapot) == [false, true, true, false, false]
  expect frames.map(frame => frame.growths) == [3, 3, 4, 4, 4]
}

test "on a quiet day the newt stays as it is, and only delivered props are drawn" {
  frames = frames_of(careful_term()[..5])
  expect frames.map(frame => frame.growths) == [4, 4]
  expect frames[1].props.map(prop => prop.thing) == [:pumpkin, :mirror]
}

test "the mortarboard is seen to arrive, and is then worn" {
  frames = frames_of(careful_term()[..7] + [Decision {}, careful_term()[8]])
  places = frames.map(frame => frame.props.first_where(prop => prop.thing == :mortarboard)?.place)
  expect places == [:tower, :tower, :tower, :library, none, none]
}

test "the newt is tiny for just one step of the excessive apology" {
  no_ruler = Decision { rule: Rule { thing: :only(:ruler) } }
  no_enlarging = Decision { rule: Rule { spell: :only(:enlarge) } }
  frames = frames_of([no_ruler, no_enlarging] + List.filled(5, Decision {}))
  expect frames.map(frame => frame.is_shrunk) == [false, true, false, false, false]
  expect frames.map(frame => frame.growths) == [2, 2, 2, 3, 3]
}
