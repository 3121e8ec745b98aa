// The canvas on which a living fern is drawn. It's drawn afresh at each magnification, so fronds
// that were too small to see open up as the player looks closer.
import browser
import extra/gestures { Motion, Placement }
import extra/zoomable/buttons

import ./fern { Fern }
import ./geometry { Point, Rect }
import ./paint
import ./sketch { Lens, Planting, Sketch }
import ./taps
import ./words { Letter }

const closest_zoom = 4096.0

// Less is drawn while the fern is moving, so that even the largest moves smoothly.
const moving_detail = 8.0

pub view Drawing(fern: Fern, age: F64, is_growing: Bool, on.pick: Letter) {
  var canvas: HTMLCanvasElement? = none
  var frame = Rect.sized(600.0, 600.0)
  var zoom = Placement {}
  var pointers = gestures.Pointers.new()
  var is_dragging = false
  live fitted = sketch.fit(fern, @frame.inset(16.0))
  live planting = magnified(@fitted, @zoom)
  live detail = if is_growing or @is_dragging { moving_detail } else { sketch.fine_detail }

  fn sketched() -> Sketch {
    sketch.of(fern, age, @planting, Lens { window: @frame, detail: @detail })
  }

  fn measure(element: HTMLCanvasElement) {
    ResizeObserver(_ => {
      @canvas = element
      @frame =
        Rect.sized(max(F64(element.client_width), 64.0), max(F64(element.client_height), 64.0))
      @zoom = kept_in(@frame, @zoom)
    }).observe(element)
  }

  fn follow(motion: Motion) {
    @zoom.follow(motion, min_scale: 1.0, max_scale: closest_zoom)
    @zoom = kept_in(@frame, @zoom)
  }

  // Once the whole fern is in view, the wheel is left to scroll the page.
  fn turn_wheel(event: PointerEvent) {
    motion = gestures.wheel(event, always_zooms: true)
    if @zoom.scale > 1.0 or motion.scale > 1.0 { event.prevent_default() }
    follow(motion)
  }

  fn lift(event: PointerEvent) {
    is_tap = @pointers.lift(event)
    @is_dragging = false
    if is_tap and taps.letter_at(sketched(), Point { x: event.x, y: event.y }) is some(letter) {
      on.pick(letter)
    }
  }

  task step_back {
    restart on fern.seed, fern.words

    @zoom = Placement {}
  }

  task repaint {
    restart on fern, age, @detail, @frame, @zoom, @canvas is none

    pen = paint.fresh_pen(@canvas else return, @frame, window.device_pixel_ratio) else return
    paint.fern(pen, sketched(), @planting)
  }

  <div class="drawing" class.zoomed={@zoom.scale > 1.0}>
    <canvas
      role="img"
      tabindex="0"
      aria-label="A fern grown from {fern.seed.spelling()}"
      on.mount={measure(element)}
      on.pointerdown={if event.button == 0 { @pointers.press(event) }}
      on.pointermove={
        motion = @pointers.move(event) else return
        @is_dragging = @zoom.scale > 1.0
        follow(motion)
      }
      on.pointerup={lift(event)}
      on.pointercancel={
        @pointers.cancel(event)
        @is_dragging = false
      }
      on.wheel={turn_wheel(event)}
      on.keydown={
        follow(gestures.key(event, @frame.width(), @frame.height()) else return)
        event.prevent_default()
      }
    ></canvas>
    if @zoom.scale >= 1.5 {
      <span class="power">"×{@zoom.scale.round().to_int_clamped().with_commas()}"</span>
    }
    <buttons.Buttons
      can_zoom_in={@zoom.scale < closest_zoom}
      can_zoom_out={@zoom.scale > 1.0}
      on.zoom={follow(Motion { x: @frame.middle().x, y: @frame.middle().y, scale: value })}
    />
  </div>
}

fn magnified(planting: Planting, zoom: Placement) -> Planting {
  Planting {
    root: Point {
      x: zoom.x + planting.root.x * zoom.scale,
      y: zoom.y + planting.root.y * zoom.scale,
    },
    size: planting.size * zoom.scale,
  }
}

// The paper always covers the frame, so the fern can't be dragged away and lost.
fn kept_in(frame: Rect, zoom: Placement) -> Placement {
  Placement {
    x: zoom.x.clamp(frame.width() * (1.0 - zoom.scale), 0.0),
    y: zoom.y.clamp(frame.height() * (1.0 - zoom.scale), 0.0),
    scale: zoom.scale,
  }
}
