// The canvas, and the loop that paints it.
import browser
import ./attention
import ./game
import ./picture/camera { Camera }
import ./picture/scene
import ./pointer
import ./rules/village { Village }
import ./saving/villages
import ./scrolling

const seconds_of_dusk = 0.7

fn animate(canvas: HTMLCanvasElement) {
  sheet = document.create_element("canvas")
  var painted: (Camera, Village)? = none
  var last_time = 0.0, darkness = 0.0
  loop {
    seconds = (await Window.next_frame()) / 1000.0
    darkness = toward_time_of_day(darkness, seconds - last_time)
    game.advance_tosses(seconds - last_time)
    last_time = seconds

    camera = camera_for(canvas)
    if painted != (camera, game.village) {
      scene.paint_still(sheet, camera, game.village)
      painted = (camera, game.village)
    }

    scene.paint_frame(canvas, sheet, camera, game.village, frame_at(seconds, darkness))
  }
}

fn toward_time_of_day(darkness: F64, seconds: F64) -> F64 {
  change = seconds / seconds_of_dusk
  (if game.is_night { darkness + change } else { darkness - change }).clamp(0.0, 1.0)
}

fn frame_at(seconds: F64, darkness: F64) -> scene.Frame {
  is_still = Window.matches_media("(prefers-reduced-motion: reduce)")
  scene.Frame {
    seconds: if is_still { 0.0 } else { seconds },
    darkness,
    lit_kilns: game.lit_kilns,
    mark: pointer.mark(),
    obstacles: attention.marked_columns,
    in_flight: if is_still { [] } else { game.in_flight },
  }
}

fn camera_for(canvas: HTMLCanvasElement) -> Camera {
  density = min(window.device_pixel_ratio, 2.0)
  Camera {
    width: max((F64(canvas.client_width) * density).round(), 1.0),
    height: max((F64(canvas.client_height) * density).round(), 1.0),
  }
}

pub view Stage() {
  task frame_valley {
    restart on villages.valley

    await next_draw()
    await scrolling.skip_yard_on_phones()
  }

  <div id="stage" class="stage">
    <canvas
      role="application"
      tabindex="0"
      aria-label="The valley. Move with the arrows, and press Enter to dig or build."
      on.keydown={pointer.press_key(event)}
      on.mount={await animate(element)}
      on.pointerdown={pointer.press(event)}
      on.pointermove={pointer.slide(event)}
      on.pointerup={pointer.lift(event)}
      on.pointercancel={pointer.cancel(event)}
      on.focus={pointer.gain_focus()}
      on.blur={pointer.lose_focus()}
      on.pointerleave={pointer.leave()}
    ></canvas>
  </div>
}
