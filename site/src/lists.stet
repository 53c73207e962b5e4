// The two lists of streets: the six, and the player's own.
import widgets/tabs
import ./records
import ./rules/markets { Market }
import ./rules/place { Place }
import ./shelf
import ./streets
import ./verdict { Stars }
import ./workshop

// The panel under the lists is labeled by the element with this id, which is otherwise a tab.
const panels_label: HtmlName = "markets-tab"

pub view Markets() {
  <tabs.Tabs
    id="markets"
    aria-label="Streets"
    items={Market.all.map(market => some(market))}
    selected={workshop.place.as_market()}
    on.select={if value is some(market) { streets.go_to(:market(market)) }}
  >
    view label(item) {
      market = item else return
      {market.title}
      <Stars count={records.stars(:market(market))}/>
    }
  </tabs.Tabs>
}

pub view OwnStreets() {
  // The list scrolls sideways when it's long.
  task keep_open_street_in_view {
    restart on workshop.key

    Window.scroll_into_view(panels_label)
  }

  if not shelf.places.is_empty() {
    <nav class="own-streets" aria-label="My streets">
      <h2>"My streets"</h2>
      for place in shelf.places key place.key() {
        :own(key, entry) = place else continue
        <button
          id={if key == workshop.key { panels_label }}
          class="ghost"
          aria-current={if key == workshop.key { "true" }}
          on.click={streets.go_to(place)}
        >
          <span class="name">{entry.design().name}</span>
          <small>
            if place.puzzle() is not none {
              "No. {entry.number}, received"
              <Stars count={records.stars(place)}/>
            } else {
              "No. {entry.number}, made here"
            }
          </small>
        </button>
      }
    </nav>
  }
  if shelf.has_unsaved {
    <p class="alert warning" role="alert">
      "This browser wouldn’t save one of your streets, so its latest changes will go with this tab."
    </p>
  }
}
