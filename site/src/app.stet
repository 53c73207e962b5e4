import icons { Icon }
import widgets/dialog
import widgets/shortcuts
import widgets/tabs
import widgets/tooltips
import ./commands
import ./editor_panel { EditorPanel }
import ./help { Help }
import ./lists { Markets, OwnStreets }
import ./mode
import ./notice { Notice }
import ./playback
import ./report { Report }
import ./rigging_panel { RiggingPanel }
import ./rules/markets { Market }
import ./sharing { ShareDialog }
import ./shelf
import ./shown
import ./stage { Stage }
import ./streets
import ./transport { Transport }
import ./typing
import ./verdict { Verdict }
import ./workshop

// No street is deleted without asking.
claim before shelf.remove(_) { dialog.confirm returned true }

view Page() {
  var listener = shortcuts.Listener()

  <main
    class="dark"
    on.mousedown={typing.begin_press()}
    on.mouseup={typing.end_press()}
    on.keydown={
      if @listener.press(event, commands.available) is some(id)
          and (id.repeats or not event.repeat) {
        commands.run(id)
      }
    }
  >
    <header>
      <h1>"Awnings " <em>"before the"</em> " Rain"</h1>
      <Markets/>
    </header>
    <OwnStreets/>
    <tabs.Panel id="markets" class="market">
      <Lead/>
      <Theater/>
      <div class="panel">
        if mode.is_watching {
          <Transport/>
        } else if mode.is_editing and workshop.draft is some(draft) {
          <EditorPanel design={draft.design} key={workshop.key}/>
        } else {
          <RiggingPanel key={workshop.key}/>
        }
      </div>
      if playback.replay is some(replay) and not playback.is_first_showing {
        <Report end={replay.end} is_outdated={replay.end.rig != shown.rig}/>
      }
    </tabs.Panel>
    if commands.shows_help { <Help/> }
    <Notice/>
    <ShareDialog/>
    <dialog.ConfirmDialog/>
    <tooltips.Tooltips/>
  </main>
}

view Lead() {
  <div class="lead">
    <p class="story">
      if workshop.place is :own(_, entry) { <b>{entry.design().name}</b> " " }
      {workshop.puzzle?.story else "is yours to build, keep dry and share."}
    </p>
    <div class="row actions">
      if workshop.draft is not none {
        <button class="ghost" on.click={sharing.share()}>"Share"</button>
      }
      if workshop.place is :own(key, entry) {
        <button class="ghost" on.click={streets.ask_to_delete(key, entry)}>"Delete"</button>
      }
      <button class="ghost" on.click={streets.make()}>"Make a street"</button>
      <button class="ghost" on.click={commands.run(:help)}>"How to play"</button>
    </div>
    if workshop.draft is not none {
      <div class="segmented" role="group" aria-label="Mode">
        <button aria-pressed={mode.is_editing} on.click={mode.edit_street()}>"Edit"</button>
        <button aria-pressed={mode.current == :rigging} on.click={mode.rig()}>"Rig"</button>
      </div>
    }
    <ModeButton/>
  </div>
}

view Theater() {
  <div class="theater">
    <Stage/>
    <div class="banner" role="status">
      if playback.is_at_end and playback.replay is some(replay) {
        <Verdict end={replay.end} place={workshop.place} on.next={streets.move_on(:market(value))}/>
      } else if mode.is_editing {
        <p class="welcome wide-only">
          <b>"Drag"</b>
          " anything, or its ends. Drag a new one in from its button, or an old one out to Remove."
        </p>
      } else if not mode.is_watching and workshop.place.as_market() == Market.all[0] {
        <p class="welcome">
          <b>"Keep every stall dry."</b>
          " A full bucket opens the awning of its color. Drag any bucket, roll or tip."
        </p>
      }
    </div>
  </div>
}

// It's one button in both modes, so that it keeps the focus.
view ModeButton() {
  <button id="mode" class="primary" on.click={commands.run(:switch_mode)}>
    if mode.is_watching {
      <Icon name={icons.wrench}/>
      "Back to the rigging"
    } else {
      <Icon name={icons.cloud_rain}/>
      "Let the rain come"
    }
  </button>
}
