// What takes the tray's place once the game is over.
import icons { Icon }
import ./gallery
import ./lobby
import ./play

pub view Verdict() {
  live is_won = play.game.outcome() == :won

  <div class="verdict">
    <h3>
      if @is_won { "Perfectly level" } else { "Out of throws" }
    </h3>
    if @is_won { <StarRow stars={play.game.stars()}/> }
  </div>
  <div class="choices">
    if not @is_won {
      <button class="primary" autofocus on.click={play.start_over()}>"Try again"</button>
    } else {
      <button on.click={play.start_over()}>"Play again"</button>
      if gallery.after(play.exhibit) is some(next) {
        <button class="primary" autofocus on.click={play.choose(next)}>
          "Next mobile" <Icon name={icons.arrow_right}/>
        </button>
      } else {
        <button class="primary" autofocus on.click={lobby.open()}>"More mobiles"</button>
      }
    }
  </div>
}

pub view StarRow(stars: Int) {
  <span class="stars" role="img" aria-label="{stars} of 3 stars">
    for i in 0..3 { <span class="star" class.earned={i < stars}>"★"</span> }
  </span>
}
