// The picture of the school, with its caption and the button that replays the day.
import icons { Icon }
import ../drawings/scene { Scene }
import ../opening { Part }
import ../replay

pub view Picture() {
  <figure id={Part.picture.id} class="picture" tabindex="-1">
    <Scene day={replay.day} growths={replay.growths} beat={replay.beat}/>
    <figcaption>
      <span class="caption">{caption()}</span>
      if not replay.day.is_quiet() and replay.beat != :night {
        <button
          class="plain"
          on.click={if replay.play.running { replay.pause_at(:closing) } else { replay.play() }}
        >
          if replay.play.running {
            <Icon name={icons.skip_forward}/>"Skip"
          } else {
            <Icon name={icons.rotate_ccw}/>"Replay"
          }
        </button>
      }
    </figcaption>
  </figure>
}

fn caption() -> Text {
  steps = replay.day.steps()
  match replay.beat {
    :night => "Overnight, the pupils read the rulebook…"
    :opening => "The day begins."
    :step(index) => "Step {index + 1} of {steps.size}, at {steps[index].hour.name}"
    :closing if steps.is_empty() => "Nothing happened."
    :closing => "Nobody has done anything wrong."
  }
}
