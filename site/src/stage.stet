// The picture of the room.
import ./figures { ArmFigure, CupFigure, Seal }
import ./play
import ./room

pub view Stage() {
  live rig = play.exhibit.rig
  live pose = @rig.at_rest(play.game.loads)

  <svg class="stage" viewBox="0 0 {room.width} {room.height}" role="group" aria-label="The mobile">
    // The floor runs on past the picture, to the edges of the window.
    <rect class="floor-edge" x="-3000" y={room.floor} width="7000" height="100"/>
    <g class="mobile">
      for i, cup in @pose.cups key i {
        <CupFigure index={i} cup={cup} load={play.game.loads[i]}/>
      }
      for i, arm in @rig.mobile.arms key i {
        <ArmFigure arm={arm} beam={@pose.beams[i]} is_balanced={false}/>
      }
    </g>
    <Seal nose={@rig.origin()} faces_left={@rig.thrower_x > room.width / 2.0}/>
  </svg>
}
