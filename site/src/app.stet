// Dry Feet at the Ford: a game of stacking loose slabs across a stream.
import ./pile { Pile }
import ./stage { Stage }
import ./state/works
import ./toolbar { Toolbar }

view Page() {
  <main class="light">
    <header>
      <h1>"Dry Feet " <i>"at the"</i> " Ford"</h1>
    </header>
    <section class="stage">
      <hgroup>
        <h2>{works.ford.name}</h2>
        <p>{works.ford.story}</p>
      </hgroup>
      <Stage/>
    </section>
    <section class="yard">
      <Toolbar/>
      <Pile/>
    </section>
  </main>
}
