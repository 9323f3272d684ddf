// The drawings of the mobile and the seal.
import ./mobile { Arm }
import ./rig { Beam, Cup }
import ./room
import ./vector { Vector }
import ./words { letter }

pub fn moved_to(point: Vector) -> Text { "translate({point.x.to_fixed(1)} {point.y.to_fixed(1)})" }

pub view Line(from: Vector, to: Vector, ...line) {
  <line x1={from.x} y1={from.y} x2={to.x} y2={to.y} .../>
}

// An arm has a bead at each notch, so that its distances can be counted as well as read.
pub view ArmFigure(arm: Arm, beam: Beam, is_balanced: Bool) {
  live notches = arm.left + arm.right

  <g class="arm" class.balanced={is_balanced}>
    <Line class="cord" from={beam.hook} to={beam.pivot}/>
    <Line class="rod" from={beam.left} to={beam.right}/>
    for notch in 0..=@notches {
      bead = beam.left.toward(beam.right, F64(notch) / F64(@notches))
      <circle class="bead" cx={bead.x} cy={bead.y} r="4.5"/>
    }
    <circle class="pivot" cx={beam.pivot.x} cy={beam.pivot.y} r="8"/>
    <Distance at={beam.pivot.toward(beam.left, 0.6)} notches={arm.left}/>
    <Distance at={beam.pivot.toward(beam.right, 0.6)} notches={arm.right}/>
  </g>
}

view Distance(at: Vector, notches: Int) {
  <text class="distance" x={at.x} y={at.y - 13.0}>"{notches}"</text>
}

const rim = room.cup_radius
const bail_height = 56.0
pub const bowl_outline = "M {-rim} 0 A {rim} {rim} 0 0 0 {rim} 0 Z"

// It's low, since a weight bounces at the level of the mouth.
const lid_outline = "M {-rim - 4.0} 2 V -3 Q 0 -19 {rim + 4.0} -3 V 2 Z M -5 -10 a 6 6 0 1 1 10 0 Z"

pub view CupFigure(index: Int, cup: Cup, load: Int, mark: Int, is_sheltered: Bool, sway: F64) {
  <g
    class="cup paint-{index}"
    class.sheltered={is_sheltered}
    transform="rotate({sway} {cup.hook.x} {cup.hook.y}) {moved_to(cup.mouth)}"
  >
    <path
      class="cord"
      d="M 0 {cup.hook.y - cup.mouth.y} V {-bail_height} M {2.0 - rim} 0 L 0 {-bail_height} L {rim - 2.0} 0"
    />
    if load > 0 {
      <WeightFigure weight={load} at={Vector { y: -room.weight_lift }}/>
    }
    <path class="bowl" d={bowl_outline}/>
    if is_sheltered {
      <path class="lid" d={lid_outline}/>
      <Umbrella/>
    }
    if mark > 0 {
      <g class="mark"><circle cy="-19" r="16"/><text y="-11">"{mark}"</text></g>
    }
    <text class="letter" y="25">{letter(index)}</text>
  </g>
}

// The sign that a cup is sheltered. It's a small outline, since it's the lid below it that a weight
// can hit.
pub view Umbrella() {
  <path
    class="umbrella"
    d="M -21 -62 A 21 20 0 0 1 21 -62 q -7 -7 -14 0 q -7 -7 -14 0 q -7 -7 -14 0 Z M 0 -65 V -46 a 4.5 4.5 0 0 1 -9 0"
  />
}

pub view WeightFigure(weight: Int, at: Vector, is_faded: Bool = false) {
  <g class="weight" transform={moved_to(at)} opacity={if is_faded { 0.35 } else { 1.0 }}>
    <circle r={room.weight_radius}/>
    <text y="6">"{weight}"</text>
  </g>
}

const seal_outline = "M -1 17 C 6 17 10 27 12 38 C 14 52 27 64 26 86 C 26 96 32 106 44 113"
  + " C 34 117 20 115 12 108 C 2 116 -24 117 -46 114 C -58 113 -66 106 -72 98"
  + " C -80 98 -88 92 -90 84 C -82 83 -76 85 -71 88 C -73 80 -71 73 -66 68"
  + " C -62 76 -60 86 -57 92 C -44 94 -28 82 -22 66 C -18 56 -22 44 -16 33 C -13 26 -7 17 -1 17 Z"

// The seal does the throwing. `nose` is where the middle of the weight that it holds goes.
pub view Seal(nose: Vector, faces_left: Bool) {
  <g class="seal" transform="{moved_to(nose)} scale({if faces_left { -1 } else { 1 }} 1)">
    <ellipse class="ground-shadow" cx="-18" cy="117" rx="66" ry="5"/>
    <path class="coat" d={seal_outline}/>
    <path class="crease" d="M 4 80 C 2 92 5 101 12 108"/>
    <path class="collar" d="M -20 58 Q -3 62 15 50"/>
    <circle class="eye" cx="-7" cy="36" r="2.6"/>
    <path class="cord" d="M 5 26 l 17 -3 M 6 29 l 18 3 M -8 24 l -15 -5 M -9 27 l -17 1"/>
  </g>
}
