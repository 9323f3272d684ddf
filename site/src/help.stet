// The rules of the game, and a demonstration for someone's first throw.
import icons { Icon }
import widgets/dialog
import widgets/shortcuts
import ./figures { moved_to }
import ./game { spare_throws }
import ./keys
import ./play
import ./route { find_route }

pub view Help(on.close) {
  <dialog.Dialog class="help" aria-label="How to play" on.close={on.close()}>
    <header>
      <h2>"How to play"</h2>
      <button class="ghost icon" aria-label="Close" on.click={on.close()}>
        <Icon name={icons.x}/>
      </button>
    </header>
    <div class="topics">
      <div>
        <p>
          <b>"Put a weight in every cup, so that every arm hangs level. "</b>
          "An arm is level when weight × distance is the same on both sides, counting all that "
          "hangs below it."
        </p>
        <p>
          <b>"Drag to aim. "</b>
          "Pick a weight from the tray, drag to where its lob should peak, and let go. Drag "
          "back down to the floor to change your mind."
        </p>
        <p>
          <b>"Mind the order. "</b>
          "Every catch moves the cups. One that wears an umbrella is sheltered, and catches "
          "nothing for now. A weight bounces off its lid, and that's a miss. Point at an empty cup "
          "to see what a catch there would do."
        </p>
        <p>
          <b>"Tap a cup "</b>
          "to pencil a weight on it, or to tip it out if it's full. Point at a full cup, or hold a "
          "finger on it, to see what tipping it out would do."
        </p>
        <p>
          <b>"You have {spare_throws} throws to spare. "</b>
          "A miss returns to the tray and costs a throw. Hitting an arm is a miss, and the weight "
          "fades to show it. You get a star for winning, one for taking no hint, and one for "
          "wasting no throw."
        </p>
        <p>
          <b>"Some mobiles need a counterweight. "</b>
          "No straight order works on those. Throw in a weight just to swing the mobile, use the "
          "opening, then tip it out and throw it again. They show their par, which is the fewest "
          "throws that can win. Your spare throws are on top of that, and only throws beyond "
          "par are wasted."
        </p>
      </div>
      <div class="wide-only">
        <shortcuts.Sheet commands={keys.listed}/>
        <p>"Hold Shift to aim in big steps. Type a weight's number to pick it."</p>
      </div>
    </div>
  </dialog.Dialog>
}

// A ring that rises from the seal to the peak of a good lob.
pub view Demonstration() {
  live origin = play.course.origin

  toss = find_route(play.exhibit.rig, play.game.loads)?.first() else return

  <g class="demonstration" transform={moved_to(toss.peak)} aria-hidden="true">
    <circle class="goal" r="17"/>
    <circle
      class="hand"
      r="17"
      style.translate="{@origin.x - toss.peak.x}px {@origin.y - toss.peak.y}px"
    />
    <text x="28" y="-4">"Drag to here"</text>
    <text x="28" y="24">"and let go"</text>
  </g>
}
