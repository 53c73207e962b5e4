import icons { Icon }
import widgets/tabs
import ./bench { Bench }
import ./playback
import ./records
import ./report { Report }
import ./rules/markets { Market }
import ./stage { Stage }
import ./transport { Transport }
import ./verdict { Stars, Verdict }
import ./workshop

fn go_to(market: Market) {
  playback.forget()
  workshop.open(market)
}

// The button that was pressed goes with the verdict, so the focus needs a new place.
fn move_on(market: Market) {
  go_to(market)
  Window.focus("mode")
}

fn switch_mode() {
  workshop.cancel_drag()
  if playback.is_watching { playback.stop_watching() } else { playback.begin() }
}

view Page() {
  <main class="dark">
    <header>
      <h1>"Awnings " <em>"before the"</em> " Rain"</h1>
      <tabs.Tabs
        id="markets"
        aria-label="Streets"
        items={Market.all}
        selected={workshop.market}
        on.select={go_to(value)}
      >
        view label(market) {
          {market.title}
          <Stars count={records.stars(market)}/>
        }
      </tabs.Tabs>
    </header>
    <tabs.Panel id="markets" class="market">
      <div class="lead">
        <p class="story">{workshop.puzzle.story}</p>
        <ModeButton/>
      </div>
      <div class="theater">
        <Stage/>
        <div class="ending" role="status">
          if playback.is_at_end and playback.replay is some(replay) {
            <Verdict end={replay.end} market={workshop.market} on.next={move_on(value)}/>
          }
        </div>
      </div>
      <div class="panel">
        if playback.is_watching { <Transport/> } else { <Bench/> }
      </div>
      if playback.replay is some(replay) and not playback.is_first_showing {
        <Report end={replay.end} is_outdated={replay.end.rig.settings != workshop.rig.settings}/>
      }
    </tabs.Panel>
  </main>
}

// It's one button in both modes, so that it keeps the focus.
view ModeButton() {
  <button id="mode" class="primary" on.click={switch_mode()}>
    if playback.is_watching {
      <Icon name={icons.wrench}/>
      "Back to the rigging"
    } else {
      <Icon name={icons.cloud_rain}/>
      "Let the rain come"
    }
  </button>
}
