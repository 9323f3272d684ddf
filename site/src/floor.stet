// The strip along the bottom: the latest news, the tray of weights and the throws that are left.
import ./aim
import ./motion
import ./play
import ./verdict { Verdict }
import ./words

pub view Floor() {
  <p class="news" role="status">{report()}</p>
  if play.game.outcome() == :playing { <Tray/> } else { <Verdict/> }
}

fn report() -> Text {
  if play.forecast is some(forecast) {
    warning = if play.sheltered[forecast.cup] { "This cup is sheltered. " } else { "" }
    return warning + words.forecast(forecast)
  }

  words.summary(play.game) else "{play.news} {words.trouble(play.game, play.sheltered)}".trim()
}

view Tray() {
  <div class="tray" role="group" aria-label="Tray">
    for weight in play.game.mobile.weights() { <Slot weight={weight}/> }
  </div>
  <div class="tally">
    if aim.needs_button {
      <button
        id="throw"
        class="primary"
        autofocus
        aria-disabled={not play.is_ready}
        on.click={aim.throw()}
      >
        "Throw"
      </button>
    }
    <div class="counts">
      <p class="throws" class.tight={play.game.throws_left_beyond_tray() <= 1}>
        <strong>"{play.game.throws_left}"</strong>
        if play.game.throws_left == 1 { " throw left" } else { " throws left" }
      </p>
      if play.exhibit.needs_counterweight() { <p class="par">"Par {play.game.par}"</p> }
    </div>
  </div>
}

// Each weight keeps its own place in the tray, which is left empty while it's away.
view Slot(weight: Int) {
  live is_held = play.held == weight
  live is_away = not play.game.tray.has(weight) or (@is_held and motion.airborne is not none)

  <button
    class="plain slot"
    aria-label="Weight {weight}"
    aria-pressed={@is_held}
    disabled={@is_away}
    on.click={play.pick(weight)}
  >
    "{weight}"
  </button>
}
