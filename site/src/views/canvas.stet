// A canvas that stays sharp at whatever size the style sheet gives it, and is repainted only when
// its picture, its size or the screen's density changes.
import browser
import ../paint/counter
import ../paint/forge
import ../paint/layout { Area }
import ../paint/metal
import ../rules/steel { Bar }

pub type Picture = forge(forge.Scene) | counter(sample: Bar, made: Bar) | swatch(Bar)

pub view Canvas(picture: Picture, ...canvas) {
  var surface: HTMLCanvasElement? = none
  var area = Area { width: 0.0, height: 0.0 }
  var density = 1.0

  fn watch_size(element: HTMLCanvasElement) {
    @surface = element
    ResizeObserver(_ => {
      @area = Area { width: F64(element.client_width), height: F64(element.client_height) }
    }).observe(element)
  }

  task watch_density {
    loop {
      @density = window.device_pixel_ratio
      _ = await window.match_media("(resolution: {@density}dppx)").next_change()
    }
  }

  task repaint {
    restart on picture, @area, @density

    if @surface is some(surface) and @area.width > 0.0 { paint(surface, @area, @density, picture) }
  }

  <canvas role="img" on.mount={watch_size(element)} ...></canvas>
}

fn paint(surface: HTMLCanvasElement, area: Area, density: F64, picture: Picture) {
  pen = surface.get_context("2d") else return
  surface.width = (area.width * density).round().to_int_clamped(1, 16_000)
  surface.height = (area.height * density).round().to_int_clamped(1, 16_000)
  pen.scale(density, density)
  pen.text_baseline = :middle
  pen.line_cap = :round
  pen.line_join = :round
  match picture {
    :forge(scene) => forge.paint(pen, area, scene)
    :counter(sample, made) => counter.paint(pen, area, sample, made)
    :swatch(bar) => metal.paint(pen, area.whole_row(), metal.depths(bar))
  }
}
