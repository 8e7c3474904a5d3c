import widgets/toasts
import widgets/tooltips
import ./rules/weather { Weather }
import ./scene/scene { Scene }
import ./state/workshop
import ./views/forecast_panel { ForecastPanel }
import ./views/listen { ListenControls }
import ./views/memory { Memory }
import ./views/paint_pots { PaintPots }
import ./views/spinner { Spinner }
import ./views/wheel_card { WheelCard }

view Page() {
  <main class="dark" on.keydown.escape={workshop.cancel_stroke()}>
    <div class="window">
      <Scene/>
      <header>
        <h1>"The Forecaster’s Wheels"</h1>
        <p>"Paint the odds of what follows what, and listen to the weather they make."</p>
        <ListenControls/>
      </header>
      <Spinner/>
      <Memory/>
    </div>
    <div class="desk">
      <div class="toolbar">
        <PaintPots/>
      </div>
      <div class="wheels">
        for weather in Weather.all { <WheelCard weather={weather}/> }
      </div>
      <ForecastPanel/>
    </div>
    <toasts.ToastList/>
    <tooltips.Tooltips/>
  </main>
}
