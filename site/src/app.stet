import icons { Icon }
import widgets/shortcuts
import widgets/tabs
import widgets/tooltips
import ./bench { Bench }
import ./commands
import ./help { Help }
import ./playback
import ./records
import ./report { Report }
import ./rules/markets { Market }
import ./stage { Stage }
import ./transport { Transport }
import ./verdict { Stars, Verdict }
import ./workshop

fn go_to(market: Market) {
  if market == workshop.market { return }
  playback.forget()
  workshop.open(market)
}

// The button that was pressed goes with the verdict, so the focus needs a new place.
fn move_on(market: Market) {
  go_to(market)
  Window.focus("mode")
}

view Page() {
  var listener = shortcuts.Listener()

  <main
    class="dark"
    on.keydown={
      if @listener.press(event, commands.available) is some(id)
          and (id.repeats or not event.repeat) {
        commands.run(id)
      }
    }
  >
    <header>
      <h1>"Awnings " <em>"before the"</em> " Rain"</h1>
      <tabs.Tabs
        id="markets"
        aria-label="Streets"
        items={Market.all}
        selected={workshop.market}
        on.select={go_to(value)}
      >
        view label(market) {
          {market.title}
          <Stars count={records.stars(market)}/>
        }
      </tabs.Tabs>
    </header>
    <tabs.Panel id="markets" class="market">
      <div class="lead">
        <p class="story">{workshop.puzzle.story}</p>
        <button class="ghost" on.click={commands.run(:help)}>"How to play"</button>
        <ModeButton/>
      </div>
      <Theater/>
      <div class="panel">
        if playback.is_watching { <Transport/> } else { <Bench key={workshop.market}/> }
      </div>
      if playback.replay is some(replay) and not playback.is_first_showing {
        <Report end={replay.end} is_outdated={replay.end.rig.settings != workshop.rig.settings}/>
      }
    </tabs.Panel>
    if commands.shows_help { <Help/> }
    <tooltips.Tooltips/>
  </main>
}

view Theater() {
  <div class="theater">
    <Stage/>
    <div class="banner" role="status">
      if playback.is_at_end and playback.replay is some(replay) {
        <Verdict end={replay.end} market={workshop.market} on.next={move_on(value)}/>
      } else if not playback.is_watching and workshop.market == Market.all[0] {
        <p class="welcome">
          <b>"Keep every stall dry."</b>
          " A full bucket opens the awning of its color. Drag any bucket, roll or tip."
        </p>
      }
    </div>
  </div>
}

// It's one button in both modes, so that it keeps the focus.
view ModeButton() {
  <button id="mode" class="primary" on.click={commands.run(:switch_mode)}>
    if playback.is_watching {
      <Icon name={icons.wrench}/>
      "Back to the rigging"
    } else {
      <Icon name={icons.cloud_rain}/>
      "Let the rain come"
    }
  </button>
}
