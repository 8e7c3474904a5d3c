import icons { Icon }
import ../state/preferences
import ../state/speaker
import ./slider { Slider }

pub view ListenControls() {
  <div class="listen">
    <button class="primary" on.click={speaker.toggle()}>
      if speaker.is_listening {
        <Icon name={icons.volume_x}/>"Mute"
      } else {
        <Icon name={icons.headphones}/>"Listen"
      }
    </button>
    <Icon name={icons.volume_2}/>
    <Slider
      class="volume"
      min="0"
      max="100"
      aria-label="Volume"
      level={preferences.volume}
      on.slide={preferences.set_volume(value)}
    />
  </div>
}
