// What the page tests of a player's own fords share.
import json
import test_tabs { BrowserTab, css }
import ./play/shelf { Shelf }
import ./player { open_game }
import ./rules/samples { duck_ditch, walked }
import ./rules/site { Placement }
import ./rules/stack { Stack }
import ./rules/win { Win }

// Duck Ditch's pile.
pub const plank = "6 × 1 slab of weight 2"
pub const block = "2 × 1 slab of weight 20"

pub const donkey = "Donkey's weight on each pair of hooves"

// Opens the page at Duck Ditch, which its maker has crossed if there's a plan.
pub fn open_duck_ditch(plan: [Placement] = []) -> BrowserTab {
  var kept = Shelf()
  kept.make("duck", duck_ditch)
  built = Stack.rebuild(duck_ditch.site(), plan) else panic("it stands")
  kept.keep_stack("duck", built.layout)
  if Win.of(kept.fords()[0], walked(built)) is some(won) { kept.record_win(won) }
  tab = open_game()
  tab.store(:local, "dry-feet-yours", json.encode(kept))
  visit_yours(tab, 1)
  tab
}

pub fn visit_yours(tab: BrowserTab, number: Int) { tab.click(your_tab(number)) }

// Each of the player's fords, with its stars.
pub fn listed(tab: BrowserTab) -> List<Text> {
  List.filled_by(tab.count(css(".yours [role=tab]")), index => tab.name_of(your_tab(index + 1)))
}

// Types each text into the form's field of that name.
pub fn fill_in(tab: BrowserTab, fields: [(Str, Str)]) {
  for (field, text) in fields { tab.type(field, text) }
}

pub fn change(tab: BrowserTab, fields: [(Str, Str)]) {
  tab.click("Change")
  fill_in(tab, fields)
  tab.click("Keep")
}

fn your_tab(number: Int) -> Text { css(".yours [role=tab]:nth-child({number})") }
