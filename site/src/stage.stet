// The picture of the room.
import ./aim
import ./confetti { Confetti }
import ./cups { CupButton, Ghost }
import ./figures { ArmFigure, Seal, WeightFigure }
import ./help { Demonstration }
import ./motion
import ./play
import ./room
import ./vector { Vector }

pub view Stage() {
  <svg class="stage" viewBox="0 0 {room.width} {room.height}" role="group" aria-label="The mobile">
    // The floor runs on past the picture, to the edges of the window.
    <rect class="floor-in-picture" x="-3000" y={room.floor} width="7000" height="100"/>
    <rect
      class="aiming-area"
      width={room.width}
      height={room.height}
      on.pointerdown={aim.begin(event)}
      on.pointermove={aim.follow(event)}
      on.pointerup={aim.release(event)}
      on.pointercancel={aim.cancel()}
    />
    if not play.last_miss.is_empty() {
      <polyline class="last-miss" points={points(play.last_miss)}/>
    }
    if play.forecast is some(forecast) { <Ghost forecast={forecast}/> }
    <HangingMobile/>
    if aim.is_showing and aim.peak is some(peak) { <Guide peak={peak}/> }
    if play.is_first_throw { <Demonstration/> }
    <Thrower/>
    if play.game.outcome() == :won { <Confetti/> }
  </svg>
}

fn points(path: [Vector]) -> Text {
  path.map(point => "{point.x.to_fixed(1)},{point.y.to_fixed(1)}").join(" ")
}

view HangingMobile() {
  live pose = play.exhibit.rig.pose(motion.tilts, turns: motion.turns)

  <g class="mobile">
    for i, cup in @pose.cups key i {
      <CupButton index={i} cup={cup}/>
    }
    for i, arm in play.game.mobile.arms key i {
      <ArmFigure
        arm={arm}
        beam={@pose.beams[i]}
        is_balanced={arm.pull(play.game.loads).is_holding_level()}
      />
    }
  </g>
}

view Thrower() {
  live nose = play.exhibit.rig.origin()

  <Seal nose={@nose} faces_left={@nose.x > room.width / 2.0}/>
  if play.held is some(weight) {
    <WeightFigure
      weight={weight}
      at={motion.airborne?.at else @nose}
      is_faded={motion.airborne?.is_out_of_play else false}
    />
  }
}

// How many steps of the flight the guide shows after the peak, and how many lie between its dots.
const glimpse = 24
const dot_spacing = 4

// The guide fades out soon after the peak, so that judging the fall is left to the player.
view Guide(peak: Vector) {
  live flight = play.course.throw_with_lids(peak, cup => play.sheltered[cup])
  live top = play.course.steps_to(peak)

  <g class="guide">
    end = min(min(@top + glimpse, @flight.path.size), @flight.knocks.first() else @flight.path.size)
    for step in dot_spacing..end by dot_spacing {
      point = @flight.path[step]
      <circle
        cx={point.x}
        cy={point.y}
        r="4"
        opacity={min(1.0, F64(@top + glimpse - step) / F64(glimpse))}
      />
    }
    if @flight.knocks.first() is some(knock) and knock == end {
      <circle
        class="blocked"
        cx={@flight.path[knock].x}
        cy={@flight.path[knock].y}
        r={room.weight_radius}
      />
    }
    <circle class="peak" cx={peak.x} cy={peak.y} r={room.weight_radius}/>
  </g>
}
