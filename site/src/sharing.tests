import codec
import json
import test_tabs { BrowserTab, css }
import ./maker { block, change, donkey, listed, open_duck_ditch, plank, visit_yours }
import ./player { heading, laid_count, open_game, send_over, shift, status, visit }
import ./rules/design { Bank, Cut, Design, Rock }
import ./rules/link { Parcel }
import ./rules/samples { at, duck_ditch, plank_alone, propped }
import ./rules/site { Placement }

with test_tabs

fn link_with(plan: [Placement]) -> Text {
  "/#ford={link.pack(Parcel { design: duck_ditch, plan })}"
}

// Duck Ditch on the plank alone. Links outlive the page that wrote them, so this text has to stay.
const old_link = "/#ford=eyJkZXNpZ24iOnsibmFtZSI6IkR1Y2sgRGl0Y2giLCJmb290c3RlcHMiOjEyLCJuZWFyIjp7Imxlbmd0aCI6NCwiaGVpZ2h0IjowfSwiZmFyIjp7Imxlbmd0aCI6NCwiaGVpZ2h0IjowfSwicm9ja3MiOltdLCJzbGFicyI6W3sid2lkdGgiOjYsImhlaWdodCI6MSwid2VpZ2h0IjoyfSx7IndpZHRoIjoyLCJoZWlnaHQiOjEsIndlaWdodCI6MjB9XSwiaG9vZl93ZWlnaHQiOjN9LCJwbGFuIjpbeyJzbGFiIjowLCJsZWZ0IjozLCJib3R0b20iOjAsImlzX3R1cm5lZCI6ZmFsc2V9XX0"

// Returns the link that's shown and copied, from its path on.
fn share(tab: BrowserTab) -> Text {
  tab.click("Share")
  shown = tab.value("Link")
  expect tab.copied() == shown and tab.is_visible("It's been copied.")
  tab.click("Back to the ford")
  "/" + shown.split('/').list()[3..].join("/")
}

test "a link that an earlier page gave out still opens, and is still the one that's given" {
  friend = open_game(address: old_link, browser: "friend")
  expect status(friend) == "Duck Ditch is now one of your fords."
  expect heading(friend) == "Duck Ditch: 0 slabs laid · three stars for 1"
  friend.click("Hint")
  expect status(friend) == "The maker would take the {plank}, and lay it at footsteps 4 to 9."
  tab = open_duck_ditch()
  shift(tab, plank, 0)
  send_over(tab)
  expect share(tab) == old_link
}

test "a copy of a received ford is the player's own, and earns its own plan and stars" {
  tab = open_game(address: old_link)
  for button in ["Make a ford", "Keep"] { tab.click(button) }
  expect heading(tab) == "Duck Ditch: 0 slabs laid · untried"
  expect tab.is_visible("Change") and not tab.is_visible("Share")
  shift(tab, plank, 0)
  shift(tab, block, -5)
  send_over(tab)
  expect heading(tab) == "Duck Ditch: 2 slabs laid · three stars for 2" and tab.is_visible("Share")
  expect listed(tab) == ["Duck Ditch 0 stars", "Duck Ditch 3 stars"]
}

test "a friend gets the ford on bare banks, and can pass it on but not change it" {
  set_time_limit(120s)
  address = share(open_duck_ditch(plan: propped))
  friend = open_game(address: address, browser: "friend")
  expect heading(friend) == "Duck Ditch: 0 slabs laid · three stars for 2"
  expect listed(friend) == ["Duck Ditch 0 stars"] and not friend.is_visible("Change")
  friend.click("Hint")
  expect status(friend).ends_with("Some slabs must be slid or propped into place.")
  expect friend.count(css(".hinted")) == 2
  shift(friend, plank, 0)
  send_over(friend)
  expect status(friend).ends_with("They crossed on 1 slab. That beats the maker!")
  expect share(friend) == address
  visit(friend, "Mill Race")
  friend.visit(address)
  expect heading(friend) == "Duck Ditch: 1 slab laid · three stars for 2"
  expect listed(friend) == ["Duck Ditch 3 stars"]
  expect status(friend) == "Duck Ditch is already one of your fords."
}

test "a ford has a link just while it's tried" {
  set_time_limit(120s)
  tab = open_duck_ditch()
  shift(tab, plank, 0)
  expect not tab.is_visible("Share")
  send_over(tab)
  tab.reload()
  expect share(tab) == link_with(plank_alone)
  tab.click("Share")
  other = open_game()
  for button in ["Change", "Footsteps, more", "Keep"] { other.click(button) }
  expect tab.count(css("dialog")) == 0 and not tab.is_visible("Share")
}

test "a link outlasts the change that sends its slid stack back to the maker's pile" {
  set_time_limit(120s)
  tab = open_duck_ditch(plan: propped)
  address = share(tab)
  for (field, text, laid) in [
    ("Name", "Goose Gap", 2),
    (donkey, "4", 2),
    ("Slab 2: Weight", "2", 0),
  ] {
    change(tab, [(field, text)])
    expect laid_count(tab) == laid
  }

  expect status(tab).starts_with("The laid slabs couldn't be laid straight into place")
  tab.visit(address)
  tab.click("Hint")
  expect status(tab).starts_with("The maker's whole plan is outlined.")
  expect heading(tab).starts_with("Duck Ditch") and tab.count(css(".hinted")) == 2
}

test "a link that was put away by opening another doesn't come back" {
  tab = open_game(address: link_with(propped), browser: "friend")
  tab.click("Share")
  tab.visit(link_with(plank_alone))
  visit_yours(tab, 1)
  expect tab.count(css("dialog")) == 0
}

test "a link with a better plan adds a second ford, and leaves the first as it was" {
  tab = open_game(address: link_with(propped), browser: "friend")
  shift(tab, plank, 0)
  send_over(tab)
  tab.visit(link_with(plank_alone))
  shift(tab, plank, 0)
  shift(tab, block, -5)
  send_over(tab)
  expect listed(tab) == ["Duck Ditch 3 stars", "Duck Ditch 2 stars"]
  visit_yours(tab, 1)
  expect heading(tab) == "Duck Ditch: 1 slab laid · three stars for 2"
}

test "a bad link is refused with its reason, and changes nothing" {
  set_time_limit(120s)
  tab = open_duck_ditch()
  saved = (tab.stored(:local, "dry-feet"), tab.stored(:local, "dry-feet-yours"))
  good = json.encode(Parcel { design: duck_ditch, plan: propped })
  for (bad, reason) in [
    (good[..good.size / 4] + "", "It can't be read, and may have been cut off."),
    (
      good.replace(`"hoof_weight":3`, `"hoof_weight":4`),
      "Its plan doesn't cross: the {plank} tips.",
    ),
    (good.replace(`"slab":1`, `"slab":0`), "Its plan lays a slab twice."),
    (
      good.replace(`"plan":[`, `"plan":[{"slab":2,"left":9,"bottom":0},`),
      "Its plan lays a slab that the pile lacks.",
    ),
    (good.cut_text(`,"plan"`).0 + "}", "It has no plan."),
    (good.replace(":20", ":1000000000000"), "A slab's weight must be a whole number from 1 to 20."),
  ] {
    tab.visit("/#ford={codec.base64_url(bad)}")
    expect status(tab) == "That link was refused. {reason}"
    expect (tab.stored(:local, "dry-feet"), tab.stored(:local, "dry-feet-yours")) == saved
  }

  shift(tab, plank, 0)
  expect laid_count(tab) == 1
}

test "a link is refused for water, a fall, a steep step or a third rock, and adds no ford" {
  tab = open_game()
  rocks = [6, 8, 10].map(footstep => Rock { footstep, width: 1 })
  block_on_end = Placement { ..at(1, 3, 1), is_turned: true }
  refusals: List<(Design, List<Placement>, Text)> = [
    (duck_ditch, [at(1, 0, 0)], "Its plan doesn't cross: a footstep is in the water."),
    (duck_ditch, [at(0, 2, 0)], "Its plan's slabs don't all fit and stand."),
    (duck_ditch, plank_alone + [block_on_end], "Its plan doesn't cross: a step is too steep."),
    (
      Design { ..duck_ditch, footsteps: 20, rocks },
      plank_alone,
      "There can't be more than 2 rocks.",
    ),
  ]
  for (design, plan, reason) in refusals {
    tab.visit("/#ford={codec.base64_url(json.encode(Parcel { design, plan }))}")
    expect status(tab) == "That link was refused. {reason}" and listed(tab).is_empty()
  }
}

test "a link's news comes last, even if opening it is how this tab hears of another's move" {
  tab = open_duck_ditch(plan: plank_alone)
  saved = tab.stored(:local, "dry-feet-yours") else panic("it's kept")
  moved = saved.replace(`"laid":[`, `"laid":[{"slab":1,"left":0,"bottom":0},`)
  tab.store(:local, "dry-feet-yours", moved, is_heard: false)
  tab.visit(old_link)
  expect status(tab) == "Duck Ditch is already one of your fords." and laid_count(tab) == 2
}

test "a saved plan that doesn't cross gives no link" {
  tab = open_duck_ditch(plan: propped)
  saved = tab.stored(:local, "dry-feet-yours") else panic("it's kept")
  tab.store(:local, "dry-feet-yours", saved.replace(`"hoof_weight":3`, `"hoof_weight":4`))
  tab.click("Share")
  expect status(tab).starts_with("This ford can't be shared.") and tab.copied() is none
}

test "a reload doesn't bring back a received ford that was deleted" {
  tab = open_game(address: link_with(propped), browser: "friend")
  for button in ["Delete", "Delete it"] { tab.click(button) }
  tab.reload()
  expect listed(tab).is_empty() and tab.address() == "/"
}

test "a link that's pasted in while a ford is being made waits its turn" {
  tab = open_game()
  tab.click("Make a ford")
  tab.visit(link_with(propped))
  expect tab.is_visible("The link will open once you keep or cancel this.")
  tab.click("Keep")
  expect listed(tab) == ["The Brook untried", "Duck Ditch 0 stars"]
}

test "the largest ford's link opens, and is hinted and shared" {
  set_time_limit(120s)
  bank = Bank { length: 12, height: 0 }
  design = Design {
    name: "🦆".repeat(30),
    footsteps: 32,
    near: bank,
    far: bank,
    rocks: [Rock { footstep: 14, width: 2 }, Rock { footstep: 17, width: 3 }],
    slabs: List.filled_by(12, index => Cut { width: 9, height: 1, weight: 20 - index }),
    hoof_weight: 9,
  }

  // Four courses of three, laid like bricks.
  lefts = [0, 11, 23, 1, 12, 22, 2, 11, 21, 3, 12, 21]
  plan = List.filled_by(12, slab => Placement { slab, left: lefts[slab], bottom: slab / 3 })
  address = "/#ford={link.pack(Parcel { design, plan })}"
  tab = open_game(address: address, browser: "friend")
  tab.click("Hint")
  expect status(tab).ends_with("weight 20, and lay it at footsteps 1 to 9.")
  expect share(tab) == address and address.size < 2000
}

test "clicking and typing at random breaks nothing at a ford of one's own" {
  set_time_limit(120s)
  tab = open_duck_ditch(plan: propped)
  tab.click("Change")
  tab.run_random_steps(60)
}
