import ../frames { frame_at }
import ../story
import ../year { Year }

test "the newt is drawn larger at every size, and never leaves the picture" {
  var frame = frame_at(Year().today(), 1, :closing), previous = 0.0
  frame.newt_place = each(Place.all)
  for growths in 0..story.newt_sizes.size {
    frame.growths = growths
    at = newt_position(frame)
    expect at.scale > previous
    expect at.x >= 0.0 and at.x + newt.length * at.scale <= school.width
    expect at.y - newt.height * at.scale >= 0.0
    previous = at.scale
  }
}
