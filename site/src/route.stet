// The way from ford to ford: a tab for each, and the card that's shown when one is crossed.
import widgets/tabs
import ./rules/ford { Ford }
import ./rules/village
import ./rules/win { Win }
import ./state/moves
import ./state/saves
import ./state/works

pub view FordTabs() {
  <tabs.Tabs
    id="fords"
    aria-label="Fords"
    items={List.filled_by(village.fords.size, index => Int(index))}
    selected={village.fords.find(works.ford) else -1}
    on.select={moves.visit(village.fords[value])}
  >
    view label(index) {
      <b>"{index + 1}"</b>
      <span class="sr-only">" {village.fords[index].name} "</span>
      <Stars count={saves.at(village.fords[index]).stars()}/>
    }
  </tabs.Tabs>
}

pub view Stars(count: Int) {
  <span class="stars" role="img" aria-label={count.with_noun("star", "stars")}>
    for star in 1..=3 { <span class.earned={star <= count}>"★"</span> }
  </span>
}

pub view Triumph(won: Win) {
  <div class="triumph">
    <Stars count={won.stars()}/>
    if village.fords.find(won.ford) is some(index) { <WayOn from={index}/> }
  </div>
}

view WayOn(from: Int) {
  // After the last ford, the way leads back to any that was skipped.
  live next: Ford? =
    village.fords.get(from + 1) else village.fords.first_where(it => saves.at(it).stars() == 0)

  if @next is some(ford) {
    <button class="primary" on.click={moves.visit(ford)}>"On to {ford.name}"</button>
  } else {
    stars = village.fords.sum(it => saves.at(it).stars())
    <p>"Every ford is crossed, with {stars} of {3 * village.fords.size} stars."</p>
  }
}
