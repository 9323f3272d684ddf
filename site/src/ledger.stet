// The sums for each arm, from the top down.
import ./mobile { Arm, Pull }
import ./plan
import ./play
import ./words { letter }

pub view Ledger() {
  <ol class="ledger" aria-label="Weight times distance, for each arm">
    for i, arm in play.game.mobile.arms key i { <Entry arm={arm}/> }
  </ol>
}

view Entry(arm: Arm) {
  live pull = arm.pull(play.game.loads)

  <li class.balanced={@pull.is_holding_level()}>
    <Chips first={arm.first} end={arm.middle}/>
    <span class="beam" style.rotate="{@pull.tilt()}deg"></span>
    <Chips first={arm.middle} end={arm.end}/>
    <p class="sums real"><Sums arm={arm} pull={@pull}/></p>
    if plan.penciled_pull(arm, play.game.loads, play.marks) is some(penciled) {
      <p class="sums penciled">
        <span class="sr-only">"In pencil: "</span><Sums arm={arm} pull={penciled}/>
      </p>
    }
  </li>
}

view Chips(first: Int, end: Int) {
  <span class="chips">
    for cup in first..end { <span class="cup-chip paint-{cup}">{letter(cup)}</span> }
  </span>
}

view Sums(arm: Arm, pull: Pull) {
  <span>"{pull.left_load} × {arm.left} = " <b>"{pull.left}"</b></span>
  <b class="sign">
    if pull.left == pull.right { " = " } else if pull.left > pull.right { " > " } else { " < " }
  </b>
  <span>"{pull.right_load} × {arm.right} = " <b>"{pull.right}"</b></span>
}
