import widgets/tabs
import ./rules/markets { Market }
import ./rules/storm { Storm }
import ./stage { Stage }

var market = Market.sani_abacha

view Page() {
  <main class="dark">
    <header>
      <h1>"Awnings " <em>"before the"</em> " Rain"</h1>
      <tabs.Tabs
        id="markets"
        aria-label="Streets"
        items={Market.all}
        selected={@market}
        on.select={@market = value}
      >
        view label(market) { {market.title} }
      </tabs.Tabs>
    </header>
    <tabs.Panel id="markets" class="market">
      <p class="story">{@market.puzzle().story}</p>
      <Stage storm={Storm(@market.puzzle().first_rig())}/>
    </tabs.Panel>
  </main>
}
