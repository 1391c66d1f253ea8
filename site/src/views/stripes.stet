// A forecast's stripes. They're flat, hatched and dashed like a drawing, where a core is round.
import browser
import ../game/forecast { Forecast }
import ../paint/core_picture { paint_forecast }
import ./canvases { keep_painted, show_picture }

pub view ForecastStripes(forecast: Forecast, label: Str) {
  live wanted = forecast

  fn paint(canvas: HTMLCanvasElement) {
    await keep_painted(
      () => @wanted,
      it => show_picture(canvas, paint_forecast(it.theory, it.core)),
    )
  }

  <div class="drawn">
    <canvas role="img" aria-label={label} on.mount={await paint(element)}></canvas>
  </div>
}
