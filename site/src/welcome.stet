// A newcomer first sees the seal solve a mobile by itself, using the same moves as a player.
import icons { Icon }
import ./aim
import ./gallery { showpiece }
import ./keeper
import ./motion
import ./play
import ./progress
import ./route { find_route }

pub var is_showing = progress.is_newcomer and keeper.resumed is none

pub fn dismiss() { @is_showing = false }

task perform {
  run while @is_showing

  loop {
    play.change_mobile(showpiece)
    if motion.prefers_stillness() { return }
    route = find_route(showpiece.rig, play.game.loads) else panic("the showpiece has a route")
    for toss in route {
      await sleep(900ms)
      play.pick(toss.weight)
      aim.set(toss.peak)
      await sleep(700ms)
      aim.throw()
      while play.throw.running { await sleep(100ms) }
    }

    await sleep(10s)
  }
}

pub view PlayButton() {
  <button class="primary play" autofocus on.click={play.choose(progress.first_unsolved())}>
    "Play" <Icon name={icons.arrow_right}/>
  </button>
}
