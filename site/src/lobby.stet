// The dialog in which to choose a mobile.
import icons { Icon }
import locale
import widgets/dialog
import ./commission { Commission, Scale }
import ./figures { Line, bowl_outline, moved_to }
import ./gallery { Exhibit, counterweight_exhibits, straight_exhibits }
import ./mobile { with_load }
import ./play
import ./progress
import ./rig { Rig }
import ./room
import ./verdict { StarRow }

pub var is_open = false

pub fn open() { @is_open = true }

fn close() {
  order.stop()
  @is_open = false
}

fn choose(exhibit: Exhibit) {
  play.choose(exhibit)
  close()
}

action order(wanted: Commission) {
  restart if running

  var search = copy wanted
  loop {
    await sleep(1ms)
    if search.work() is some(exhibit) { return choose(exhibit) }
  }
}

pub view Lobby() {
  var today = locale.local_date(Clock.now())

  // The lobby may be left open overnight. One long sleep would run late if the device slept too.
  task follow_the_date {
    loop {
      await sleep(1s)
      @today = locale.local_date(Clock.now())
    }
  }

  <dialog.Dialog class="lobby" aria-label="Mobiles" on.close={close()}>
    <header>
      <h2>"The collection"</h2>
      <Total collection={straight_exhibits}/>
      <button class="ghost icon" aria-label="Close" on.click={close()}>
        <Icon name={icons.x}/>
      </button>
    </header>
    <Cards collection={straight_exhibits}/>
    <header>
      <h2>"Counterweights"</h2>
      <Total collection={counterweight_exhibits}/>
    </header>
    <Cards collection={counterweight_exhibits}/>
    <h2>"Made to order"</h2>
    <div class="orders">
      if @today is some(date) {
        <button on.click={order(commission.daily(date))}>
          <Icon name={icons.calendar}/>"Today's mobile"
        </button>
        <StarRow stars={progress.stars_for(commission.daily_title(date))}/>
      }
      for scale in Scale.all {
        <button
          on.click={order(commission.surprise(scale, 1 + Random.below(commission.surprise_count)))}
        >
          <Icon name={icons.dices}/>"{scale.label} surprise"
        </button>
      }
      <span role="status">
        if order.running { "Bending the wire…" }
      </span>
    </div>
  </dialog.Dialog>
}

view Total(collection: [Exhibit]) {
  <p class="total">"{progress.total_stars(collection)} of {3 * collection.size} stars"</p>
}

view Cards(collection: [Exhibit]) {
  <div class="cards">
    for i, exhibit in collection key i {
      <Card exhibit={exhibit} on.choose={choose(exhibit)}/>
    }
  </div>
}

view Card(exhibit: Exhibit, on.choose) {
  live stars = progress.stars_for(exhibit.title)

  <button
    class="plain exhibit"
    aria-label={exhibit.title}
    aria-description="{exhibit.rig.mobile.cup_count()} cups, {@stars} of 3 stars"
    aria-current={exhibit.title == play.exhibit.title}
    on.click={on.choose()}
  >
    <Thumbnail rig={exhibit.rig} is_solved={@stars > 0}/>
    <span class="title">{exhibit.title}</span>
    <StarRow stars={@stars}/>
  </button>
}

// A mobile hangs askew until it has been solved.
view Thumbnail(rig: Rig, is_solved: Bool) {
  live empty = List.filled(rig.mobile.cup_count(), 0)
  live pose = rig.at_rest(if is_solved { @empty } else { with_load(@empty, 0, 1) })

  <svg class="thumbnail" viewBox="0 0 {room.width} {room.throwing_line}" aria-hidden="true">
    for i, beam in @pose.beams key i {
      <Line class="thread" from={beam.hook} to={beam.pivot}/>
      <Line class="wire" from={beam.left} to={beam.right}/>
    }
    for i, cup in @pose.cups key i {
      <Line class="thread" from={cup.hook} to={cup.mouth}/>
      <path class="dish paint-{i}" d={bowl_outline} transform="{moved_to(cup.mouth)} scale(1.2)"/>
    }
  </svg>
}
