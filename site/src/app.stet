// Dry Feet at the Ford: a game of stacking loose slabs across a stream.
import widgets/tabs
import widgets/tooltips
import ./pile { Pile }
import ./route { FordTabs, Triumph }
import ./stage { Stage }
import ./state/trial
import ./state/works
import ./toolbar { Toolbar }

view Page() {
  <main class="light">
    <header>
      <h1>"Dry Feet " <i>"at the"</i> " Ford"</h1>
      <FordTabs/>
    </header>
    <tabs.Panel id="fords" class="ford">
      <section class="stage">
        <hgroup>
          <h2>{works.ford.name}</h2>
          <p>{works.ford.story}</p>
        </hgroup>
        <Stage/>
        if trial.is_won { <Triumph/> }
      </section>
      <section class="yard">
        <Toolbar/>
        <Pile/>
      </section>
    </tabs.Panel>
    <tooltips.Tooltips/>
  </main>
}
