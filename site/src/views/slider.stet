import browser

// A browser has chosen whether to scroll by the time that a finger has gone this many pixels.
const leeway = 16.0

// A touch that hasn't been taken as meant for the slider. `held` is the value that it would set.
type Touch = undecided(x: F64, y: F64, held: Int?) | scrolling

// The browser moves a slider to wherever a finger comes down, even if it goes on to scroll the
// page. So this one holds that back, until the finger drags sideways or lifts from a tap.
pub view Slider(label: Str, reading: Str, position: Int, on.slide: Int, ...input) {
  var touch: Touch? = none

  fn slide(to: Int) {
    match @touch {
      none => on.slide(to)
      some(:undecided(x, y, _)) => @touch = :undecided(x, y, to)
      some(:scrolling) => {}
    }
  }

  fn accept_touch() {
    some(:undecided(_, _, held)) = copy @touch else return
    @touch = none
    if held is some(to) { on.slide(to) }
  }

  fn follow_finger(x: F64, y: F64) {
    some(:undecided(start_x, start_y, _)) = copy @touch else return
    (sideways, upright) = ((x - start_x).abs(), (y - start_y).abs())
    if sideways > upright + leeway { accept_touch() }
    if upright >= max(sideways, leeway) { @touch = :scrolling }
  }

  // The page may already be moving. A finger that joins a scroll has had no pointerdown, and one
  // that stops the page as it coasts can't be canceled.
  fn begin_touch(start: browser.Event?) {
    if @touch is none or start?.cancelable == false { @touch = :scrolling }
  }

  <label>
    <span class="reading">{label} <b>{reading}</b></span>
    <input
      type="range"
      aria-label={label}
      aria-valuetext={reading}
      value={position}
      on.input={slide(value)}
      on.pointerdown={
        is_touch = event.touch or event.pen
        @touch = if is_touch { :undecided(event.client_x, event.client_y, none) } else { none }
      }
      on.pointermove={follow_finger(event.client_x, event.client_y)}
      on.pointerup={accept_touch()}
      on.pointercancel={@touch = :scrolling}
      on.touchstart={begin_touch(browser.event_of(event.handle))}
      on.touchend={@touch = none}
      on.touchcancel={@touch = none}
      on.keydown={@touch = none}
      ...
    />
  </label>
}
