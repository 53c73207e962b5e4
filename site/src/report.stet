// The latest storm's incidents, and the count for each stall. It stays up while the player mends
// the rigging.
import fields
import extra/data_table
import ./mode
import ./playback
import ./rules/incidents { Incident }
import ./rules/storm { Storm }
import ./telling
import ./words

data Tally { stall: Int, trader: Text, released: Text, rain: Int, runoff: Int, wetness: Int }

pub Tally is fields.Fields

fn tallies(end: Storm) -> List<Tally> {
  List.filled_by(end.buckets.size, stall => Tally {
    stall,
    trader: end.rig.street.stalls[stall].trader,
    released: end.buckets[stall].released_at.map(words.seconds) else "never",
    rain: end.hits.count(hit => hit.stall == stall and hit.source is none),
    runoff: end.hits.count(hit => hit.stall == stall and hit.source is not none),
    wetness: end.wetness(stall),
  })
}

fn show(incident: Incident) {
  mode.watch_at(incident.tick)
  Window.scroll_into_view("stage")
}

pub view Report(end: Storm, is_outdated: Bool) {
  <div class="report">
    <section class="panel incidents">
      <h2>"What happened"</h2>
      if is_outdated {
        <p class="muted">"This storm was before your latest changes."</p>
      }
      <ol>
        for index, incident in playback.incidents key index {
          <li>
            <button class="plain" class.trouble={incident.is_trouble()} on.click={show(incident)}>
              <span class="when">{words.seconds(incident.tick)}</span>
              <span class="headline">{telling.headline(incident.event)}</span>
              <span class="sentence">{telling.sentence(incident, end)}</span>
            </button>
          </li>
        }
      </ol>
    </section>
    <section class="panel ledger">
      <h2>"Drops on the goods"</h2>
      <Ledger end={end}/>
    </section>
  </div>
}

view Ledger(end: Storm) {
  live columns = [
    data_table.column("trader", "Stall", sortable: false),
    data_table.column("released", "Released", sortable: false, numeric: true),
    data_table.column("rain", "Rain", sortable: false),
    data_table.column("runoff", "Runoff", sortable: false),
    data_table.column("wetness", "Wetness", sortable: false),
  ]
  live table = data_table.table(tallies(end), tally => "{tally.stall}", @columns)

  <data_table.Table table={@table} label="Drops on the goods" cards={false}>
    view cell(tally, field) {
      match field {
        "trader" => <span class="swatch stall-{end.rig.street.stalls[tally.stall].color}">
          {tally.trader}
        </span>
        "wetness" => <b class={if tally.wetness == 0 { "dry" } else { "wet" }}>
          "{tally.wetness.with_commas()}"
        </b>
        "rain" => "{tally.rain.with_commas()}"
        "runoff" => "{tally.runoff.with_commas()}"
        else => "{@table.cell_text(tally, field)}"
      }
    }
  </data_table.Table>
}
