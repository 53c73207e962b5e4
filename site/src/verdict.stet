// How the storm ended, in a line or two.
import icons { Icon }
import ./rules/markets { Market, Puzzle, most_stars }
import ./rules/place { Place }
import ./rules/storm { Storm }
import ./words

pub view Stars(count: Int) {
  <span class="stars" aria-hidden="true">
    for star in 1..=most_stars {
      <span class.earned={star <= count}><Icon name={icons.star}/></span>
    }
  </span>
  if count > 0 {
    <span class="sr-only">" {count.with_noun("star", "stars")}"</span>
  }
}

pub view Verdict(end: Storm, place: Place, on.next: Market) {
  <div class="verdict">
    if end.is_dry() {
      if place.puzzle() is some(puzzle) { <Stars count={puzzle.stars(end.rig.total_reach())}/> }
      <div><h2>"Tɛnki! Every stall is dry."</h2><p>{thrift(end, place.puzzle())}</p></div>
      if place.as_market()?.next() is some(next) {
        <button class="primary" on.click={on.next(next)}>
          "Next street"<Icon name={icons.arrow_right}/>
        </button>
      }
    } else {
      <div><h2>"Ay bo! {words.drops(end.hits.size)} on the goods."</h2><p>{damage(end)}</p></div>
    }
  </div>
}

fn thrift(end: Storm, played: Puzzle?) -> Text {
  used = end.rig.total_reach()
  puzzle = played
    else return "That took {words.length(used)} of canvas. To share it, set a rig that gets wet."
  if puzzle.stars(used) == most_stars { return "And with only {words.length(used)} of canvas." }
  "That took {words.length(used)} of canvas. Do it with {words.length(puzzle.thrifty)} for a second star."
}

fn damage(end: Storm) -> Text {
  stalls = end.buckets.size
  wet = Set.of(end.hits.map(hit => hit.stall)).size
  "{stalls - wet} of {stalls.with_noun("stall", "stalls")} stayed dry. See what happened below."
}
