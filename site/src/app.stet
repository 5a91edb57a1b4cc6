import icons { Icon }
import site
import widgets/toasts
import ./home
import ./welcome { Welcome }

const config = site.Config { base: "./" }

view Page() {
  <div class="page dark">
    <header class="masthead">
      <span class="title"><Icon name={icons.lamp_floor}/>"Was the Light Right"</span>
    </header>
    <main class="screen">
      if home.is_loading {
        <p class="muted">"Opening your logs…"</p>
      } else if home.sensors.is_empty() {
        <Welcome/>
      } else {
        <p>{home.sensors.size.with_noun("sensor", "sensors")}</p>
      }
    </main>
    <toasts.ToastList/>
  </div>
}
