// The top of the page: its title, the tools and the clock. The count of crates is here too.
import icons { Icon }
import ./help
import ./session { Speed }
import ./start_over { StartOver }
import ./tools { Toolbar }
import ./undo { Undo }
import ./words

pub view Masthead() {
  <header class="masthead">
    <h1>"Berries Remember the Heat"</h1>
    <Toolbar/>
    <Undo/>
    <StartOver/>
    <div class="clock">
      <TimeAndSpeed/>
      <button class="icon ghost" aria-label="How it works" on.click={help.open()}>
        <Icon name={icons.circle_question_mark}/>
      </button>
    </div>
  </header>
}

pub view TimeAndSpeed() {
  <time>{words.moment(session.hour)}</time>
  <div class="segmented" role="group" aria-label="Speed">
    for speed in Speed.all { <SpeedButton speed={speed}/> }
  </div>
}

// It's written as a sum, since it always adds up.
pub view Tally() {
  <p class="tally">
    <span><b>{session.world.trade.stock.picked.with_commas()}</b>" picked"</span>
    " = "
    <span><b>{session.world.trade.stock.crates.size}</b>" on the way"</span>
    " + "
    <span><b>{session.world.trade.stock.sold.with_commas()}</b>" sold"</span>
    " + "
    <span class="spoiled"><b>{session.world.trade.stock.spoiled.with_commas()}</b>" spoiled"</span>
  </p>
}

view SpeedButton(speed: Speed) {
  <button
    class="icon"
    aria-label={speed.label}
    aria-pressed={session.speed == speed}
    on.click={session.set_speed(speed)}
  >
    match speed {
      :paused => <Icon name={icons.pause}/>
      :normal => <Icon name={icons.play}/>
      :fast => <Icon name={icons.fast_forward}/>
    }
  </button>
}
