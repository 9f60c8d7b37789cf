// The controls for a rehearsal's clock.
import icons { Icon }
import ../desk
import ./situation { Situation }

const played_minute = 120ms
const servers_per_hang = 70

pub view RehearsalControls(situation: Situation) {
  var is_playing = false
  live can_play = situation.phase() is :batch | :trial(_) | :pause(_) | :warming(_)
    and situation.run().shown_halt() is none

  task play {
    run while @is_playing

    while @can_play {
      desk.play_minute(dice: Random.below(servers_per_hang))
      await sleep(played_minute)
    }

    @is_playing = false
  }

  <div class="row">
    <button disabled={not @can_play} on.click={@is_playing = not @is_playing}>
      if @is_playing {
        <Icon name={icons.pause}/>"Stop playing"
      } else {
        <Icon name={icons.play}/>"Play it for me"
      }
    </button>
    <button class="ghost" on.click={desk.skip_to(situation.now + 5)}>"+5 min"</button>
    <button class="ghost" on.click={desk.close(desk.revision)}>"Back to setup"</button>
  </div>
}
