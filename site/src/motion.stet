// What's moving at the moment. None of this decides anything: it only plays out what has happened.
import ./flight { Flight, steps_a_second }
import ./keeper
import ./workshop { most_cups }
import ./vector { Vector }

const most_arms = most_cups - 1
const swing_seconds = 1.4
const hop_seconds = 0.55
const twirl_seconds = 7.0

// Each arm's angle as it's drawn, and the angle of the cups' cords, in degrees.
pub var tilts = keeper.resumed?.attempt.game.tilts() else List.filled(most_arms, 0.0)
pub var sway = 0.0

// How far each arm has turned on its cord, which only happens after a win.
pub var turns = List<F64>()

// The weight that's in the air.
pub data Airborne { at: Vector, is_out_of_play: Bool }
pub var airborne: Airborne? = none

pub fn reset() {
  swing_to.stop()
  twirl.stop()
  @turns = []
  @tilts = List.filled(most_arms, 0.0)
  @sway = 0.0
  @airborne = none
}

pub fn prefers_stillness() -> Bool { Window.matches_media("(prefers-reduced-motion: reduce)") }

// Calls `show` on each frame, with a share that rises to exactly 1 over `seconds`.
fn animate(seconds: F64, show: fn(F64)) {
  var elapsed = 0.0, last_frame = await Window.next_frame()
  while elapsed < seconds {
    now = await Window.next_frame()

    // A hidden tab gets no frames, so a long gap counts as a short one.
    elapsed += min(now - last_frame, 100.0) / 1000.0
    last_frame = now
    show(min(elapsed / seconds, 1.0))
  }
}

// The arms overshoot and settle, like a damped spring.
pub action swing_to(target: List<F64>) {
  restart if running

  start = copy @tilts
  if not prefers_stillness() {
    await animate(swing_seconds, share => {
      fading = (1.0 - share) * (-2.5 * share).exp()
      remaining = fading * (11.0 * share).cos()
      @tilts = List.filled_by(target.size, i => target[i] + (start[i] - target[i]) * remaining)
      @sway = 4.0 * fading * (14.0 * share).sin()
    })
  }

  @tilts = target
}

// Every arm turns once on its cord, each starting a little after the one above.
pub action twirl() {
  restart if running

  if prefers_stillness() { return }
  await wait_until_still()
  await animate(twirl_seconds, share => {
    @turns = List.filled_by(most_arms, i => {
      own_share = (1.5 * share - 0.5 * F64(i) / F64(most_arms)).clamp(0.0, 1.0)
      360.0 * own_share * own_share * (3.0 - 2.0 * own_share)
    })
  })
}

pub fn wait_until_still() {
  while swing_to.running { _ = await Window.next_frame() }
}

// Moves the weight along its flight.
pub fn fly_along(flight: Flight) {
  steps = F64(flight.path.size - 1)
  await animate(steps / steps_a_second, share => {
    step = (steps * share).round().to_int_clamped()
    is_out_of_play = flight.knockout is some(knockout) and step >= knockout.step
    @airborne = Airborne { at: flight.path[step], is_out_of_play }
  })
}

// A weight that has missed bounces back to where it was thrown from.
pub fn hop_to(home: Vector) {
  start = @airborne else return
  await animate(hop_seconds, share => {
    at = start.at.toward(home, share).lowered(-420.0 * share * (1.0 - share))
    @airborne = Airborne { ..start, at }
  })
}

pub fn land() { @airborne = none }
