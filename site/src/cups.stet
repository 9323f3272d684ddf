// The cups as things to point at and press.
import ./figures { CupFigure, Line, Umbrella, bowl_outline, moved_to }
import ./motion
import ./plan { Forecast }
import ./play
import ./rig { Cup }
import ./words

// A finger that stays on a full cup for this long is asking what tipping it out would do.
const hold_time = 500ms

pub view CupButton(index: Size, cup: Cup) {
  live load = play.game.loads[index]
  live mark = play.marks[index]
  live is_sheltered = play.sheltered[index]

  // A cup can swing under a pointer that's resting, which mustn't hide the news. So a pointer that
  // has come over the cup only points at it once it moves.
  var has_new_pointer = false

  // Whether the latest press was a finger's, and lasted for `hold_time`.
  var was_held = false

  fn enter(event: PointerEvent) {
    @has_new_pointer = not event.touch
    if event.touch {
      play.look_at(if @load == 0 { index } else { none })
    }
  }

  fn point() {
    if @has_new_pointer { play.look_at(index) }
    @has_new_pointer = false
  }

  fn press_down(event: PointerEvent) {
    @was_held = false
    if event.touch { hold() }
  }

  action hold() {
    restart if running

    await sleep(hold_time)
    @was_held = true
    if @load != 0 { play.look_at(index) }
  }

  fn click() {
    if not (@was_held and @load != 0) { play.press_cup(index) }
    @was_held = false
  }

  <g
    class="cup-button"
    role="button"
    tabindex="0"
    aria-label="Cup {words.letter(index)}"
    aria-description={words.cup_state(@load, @mark, @is_sheltered)}
    on.click={click()}
    on.pointerdown={press_down(event)}
    on.pointerup={hold.stop()}
    on.pointercancel={hold.stop()}
    on.contextmenu={if hold.running or @was_held { event.prevent_default() }}
    on.keydown.enter.prevent={if not event.repeat { play.press_cup(index) }}
    on.keydown.space.prevent={if not event.repeat { play.press_cup(index) }}
    on.pointerenter={enter(event)}
    on.pointerleave={if not event.touch { play.look_at(none) }}
    on.focus={play.look_at(index)}
    on.blur={play.look_at(none)}
  >
    <circle class="halo" cx={cup.mouth.x} cy={cup.mouth.y + 4.0} r="48" on.pointermove={point()}/>
    <CupFigure
      index={index}
      cup={cup}
      load={@load}
      mark={@mark}
      is_sheltered={@is_sheltered}
      sway={motion.sway}
    />
  </g>
}

// An outline of the mobile as it would hang after a catch or a tip-out.
pub view Ghost(forecast: Forecast) {
  live pose = play.exhibit.rig.at_rest(forecast.loads)

  <g class="ghost-mobile">
    for i, beam in @pose.beams key i {
      <Line class="outline" from={beam.hook} to={beam.pivot}/>
      <Line class="outline" from={beam.left} to={beam.right}/>
    }
    for i, cup in @pose.cups key i {
      <g transform={moved_to(cup.mouth)}>
        <path class="outline" d={bowl_outline}/>
        if forecast.closed.has(Size(i)) { <Umbrella/> }
      </g>
    }
  </g>
}
