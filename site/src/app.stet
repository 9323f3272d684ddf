// The page's frame: a ceiling, a wall with the mobile and its placard, and a floor.
import icons { Icon }
import ./attempt
import ./welcome
import ./floor { Floor }
import ./help { Help }
import ./keeper
import ./keys
import ./ledger { Ledger }
import ./lobby
import ./play
import ./progress
import ./room
import ./route
import ./shortest
import ./sound
import ./stage { Stage }

// Every handler, action and task has just one way to throw, to begin again and to get a hint.
claim never uses attempt.Attempt.launch except [play.throw]
claim never uses attempt.Attempt.land except [play.throw]
claim never uses attempt.Attempt.new except [play.replace_attempt, play.first_attempt]
claim never uses attempt.Attempt.resume except [keeper.resume]
claim never uses route.straight_hint except [attempt.Attempt.take_hint]
claim never uses shortest.find_way except [attempt.Attempt.take_hint]

// Nothing else writes to the browser's storage, where it could lower someone's stars.
claim never uses Storage.set except [
  progress.save_wins,
  sound.toggle,
  keeper.keep_move,
  keeper.store_own_stamp,
  keeper.erase_stamp,
]

view Page() {
  var shows_help = false

  <div class="room" on.keydown={if not welcome.is_showing { keys.press(event) }}>
    <Ceiling on.help={@shows_help = true}/>
    <main
      style.--picture-width={room.width}
      style.--picture-height={room.height}
      style.--picture-floor={room.floor}
    >
      <hgroup class="placard">
        <h2>{play.exhibit.title}</h2>
        <p>{play.exhibit.caption}</p>
      </hgroup>
      <div class="floor-filler"></div>
      <div class="wall" inert={welcome.is_showing}><Stage/></div>
      <div class="floor-strip">
        if welcome.is_showing { <welcome.PlayButton/> } else { <Floor/> }
      </div>
      <div class="sidebar">
        if not welcome.is_showing { <Tools/> }
        <Ledger/>
      </div>
    </main>
    if lobby.is_open { <lobby.Lobby/> }
    if @shows_help { <Help on.close={@shows_help = false}/> }
  </div>
}

view Ceiling(on.help) {
  <header class="ceiling">
    <h1>"Feed the Hanging Mobile"</h1>
    <button class="ghost" aria-label="Mobiles" on.click={lobby.open()}>
      <Icon name={icons.layout_grid}/><span class="wide-only">"Mobiles"</span>
    </button>
    <button class="ghost" aria-label="How to play" on.click={on.help()}>
      <Icon name={icons.circle_help}/><span class="wide-only">"How to play"</span>
    </button>
    <button class="ghost" aria-label="Sound" aria-pressed={sound.is_on} on.click={sound.toggle()}>
      <Icon name={if sound.is_on { icons.volume_2 } else { icons.volume_x }}/>
    </button>
  </header>
}

view Tools() {
  <div class="tools">
    <button disabled={play.game.outcome() != :playing} on.click={play.ask_for_hint()}>
      <Icon name={icons.lightbulb}/>"Hint"
    </button>
    <button on.click={play.start_over()}><Icon name={icons.rotate_ccw}/>"Start over"</button>
  </div>
}
