// What there is to see just now.
import ../picture/masonry { Outline, OutlineKind }
import ../picture/scene { Scene }
import ../play/arrows { arrows_at_rest, with_clear_label }
import ../play/journey { Journey, waiting_place }
import ../play/party { Party }
import ../play/path { marks }
import ../play/stone { Stone, stones_of }
import ../play/wreck { Wreck }
import ../rules/layout { Layout }
import ../rules/site { Site }
import ./hinting
import ./holding
import ./trial
import ./works

live laid = stones_of(holding.proposal).map(it => with_clear_label(it, @resting_arrows))

live hinted = hinting.outlined.map(place => Stone(works.ford.site, place))

pub live doomed = @laid.filter(it => holding.standing.layout.placement_of(it.slab) is none)
pub live resting_arrows = arrows_at_rest(holding.standing)
pub live marked = marks(holding.standing.layout, trial.journey)

live outlines = outlined(@laid.filter(it => it.slab == holding.slab), :landing)
  + outlined(@laid.filter(it => it.slab == trial.blame?.part.first_slab().slab), :culprit)
  + outlined(@hinted, if hinting.hint == :whole_plan { :planned } else { :hint })
  + outlined(@doomed, :doomed)

pub live current = trial.wreckage.map(falling) else upright()

// The travelers stand on the banks, where even a phone has room to show the donkey's weight.
pub fn bare(site: Site) -> Scene {
  party = Party(site.ground, F64(site.width - 1), 1.0)
  Scene { stones: [], marks: marks(Layout(site), none), party }
}

// After a fall, the travelers are back on the near bank.
fn upright() -> Scene {
  trip = if trial.blame is none { trial.journey } else { none }
  Scene {
    stones: @laid.map(raised),
    arrows: trip?.arrows() else @resting_arrows,
    outlines: @outlines,
    marks: @marked,
    party: Party { ..party_on(trip), has_arms_up: trial.is_won },
  }
}

fn falling(wreckage: Wreck) -> Scene {
  var travelers = party_on(trial.journey)
  if wreckage.traveler() is some(place) and trial.journey?.trouble() is some(trouble) {
    travelers.upset(trouble.traveler, place, wreckage.seconds)
  }

  Scene { stones: wreckage.stones_now(), splashes: wreckage.splashes, party: travelers }
}

fn party_on(trip: Journey?) -> Party {
  walker = trip?.position(:walker) else waiting_place(:walker)
  donkey = trip?.position(:donkey) else waiting_place(:donkey)
  Party(holding.proposal.blocks(), walker, donkey)
}

fn outlined(stones: [Stone], kind: OutlineKind) -> List<Outline> {
  stones.map(it => Outline { stone: it, kind })
}

// The slab in hand hovers straight above the place where it would land.
fn raised(landed: Stone) -> Stone {
  var seen = landed
  if landed.slab == holding.slab and holding.held?.center is some(center) {
    seen.center.y = max(landed.center.y, center.y)
  }

  seen
}
