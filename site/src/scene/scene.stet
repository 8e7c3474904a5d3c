import browser
import ../rules/yard { full_level }
import ../state/outdoors
import ../state/visibility
import ./birds { Birds }
import ./cottage { Cottage, ReadingWindow }
import ./land { Land }
import ./sky { Sky }

// Leaves stay down while they're wet or under snow.
live leaves_fly = outdoors.weather is :wind | :storm
  and outdoors.world.yard.wetness + outdoors.world.yard.snow < full_level / 2

// A fade or a bird's flight begins when it's first painted, however long ago its cause was.
task skip_to_the_present {
  run while visibility.is_visible and outdoors.times_unseen > 0
  restart on outdoors.times_unseen

  await next_draw()
  scene = document.query_selector(".scene") else return
  for animation in scene.get_animations(subtree: true) {
    // This fails for one that loops, such as the rain's, which should go on.
    animation.finish() catch _ {}
  }
}

pub view Scene() {
  <div
    class="scene"
    data-weather={outdoors.weather.name}
    role="img"
    aria-label="A cottage and its yard in the {outdoors.weather.name}"
  >
    <svg viewBox="0 0 1600 900" preserveAspectRatio="xMidYMax slice" stroke-linecap="round">
      <Sky/>
      <Land/>
      <Cottage/>
      <Birds/>
      <rect class="gloom" y="-900" width="1600" height="1800"/>
      <ReadingWindow/>
    </svg>
    <div class="air">
      for distance in 0..2 {
        <div
          class="rain"
          class.far={distance > 0}
          class.shown={outdoors.weather is :drizzle | :storm}
        ></div>
        <div class="flakes" class.far={distance > 0} class.shown={outdoors.weather == :snow}></div>
      }
      <div class="gusts" class.shown={outdoors.weather == :wind}></div>
      <div class="leaves" class.shown={@leaves_fly}></div>
    </div>
  </div>
}
