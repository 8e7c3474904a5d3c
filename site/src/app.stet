import ./rules/weather { Weather }
import ./views/wheel_card { WheelCard }

view Page() {
  <main class="dark">
    <div class="desk">
      <div class="wheels">
        for weather in Weather.all { <WheelCard weather={weather}/> }
      </div>
    </div>
  </main>
}
