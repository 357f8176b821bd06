// The way from ford to ford: a tab for each, and the card that's shown when one is crossed.
import widgets/tabs
import ./rules/fords
import ./rules/win { Win }
import ./state/moves
import ./state/works

pub view FordTabs() {
  <tabs.Tabs
    id="fords"
    aria-label="Fords"
    items={List.filled_by(fords.all.size, index => Int(index))}
    selected={fords.all.find(works.ford) else -1}
    on.select={moves.visit(fords.all[value])}
  >
    view label(index) {
      <b>"{index + 1}"</b>
      <span class="sr-only">" {fords.all[index].name} "</span>
      <Stars count={works.stars[index]}/>
    }
  </tabs.Tabs>
}

pub view Stars(count: Int) {
  <span class="stars" role="img" aria-label={count.with_noun("star", "stars")}>
    for star in 1..=3 { <span class.earned={star <= count}>"★"</span> }
  </span>
}

pub view Triumph(won: Win) {
  <div class="triumph">
    <Stars count={won.stars()}/>
    if fords.all.find(won.ford) is some(index) { <WayOn from={index}/> }
  </div>
}

view WayOn(from: Int) {
  // After the last ford, the way leads back to any that was skipped.
  live next: Int? = if from + 1 < fords.all.size { from + 1 } else { works.stars.find(0) }

  if @next is some(index) {
    <button class="primary" on.click={moves.visit(fords.all[index])}>
      "On to {fords.all[index].name}"
    </button>
  } else {
    <p>"Every ford is crossed, with {works.stars.sum()} of {3 * fords.all.size} stars."</p>
  }
}
