import icons { Icon }
import widgets/tabs
import ./bench { Bench }
import ./playback
import ./report { Report }
import ./rules/markets { Market }
import ./stage { Stage }
import ./transport { Transport }
import ./workshop

fn go_to(market: Market) {
  playback.forget()
  workshop.open(market)
}

fn switch_mode() {
  workshop.cancel_drag()
  if playback.is_watching { playback.stop_watching() } else { playback.begin(workshop.rig) }
}

view Page() {
  <main class="dark">
    <header>
      <h1>"Awnings " <em>"before the"</em> " Rain"</h1>
      <tabs.Tabs
        id="markets"
        aria-label="Streets"
        items={Market.all}
        selected={workshop.market}
        on.select={go_to(value)}
      >
        view label(market) { {market.title} }
      </tabs.Tabs>
    </header>
    <tabs.Panel id="markets" class="market">
      <div class="lead">
        <p class="story">{workshop.puzzle.story}</p>
        <ModeButton/>
      </div>
      <Stage/>
      <div class="panel">
        if playback.is_watching { <Transport/> } else { <Bench/> }
      </div>
      if playback.replay is some(replay) and not playback.is_first_showing {
        <Report end={replay.end} is_outdated={replay.end.rig.settings != workshop.rig.settings}/>
      }
    </tabs.Panel>
  </main>
}

// It's one button in both modes, so that it keeps the focus.
view ModeButton() {
  <button class="primary" on.click={switch_mode()}>
    if playback.is_watching {
      <Icon name={icons.wrench}/>
      "Back to the rigging"
    } else {
      <Icon name={icons.cloud_rain}/>
      "Let the rain come"
    }
  </button>
}
