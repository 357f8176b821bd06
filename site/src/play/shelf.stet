// The fords that the player has made or received. Like Progress, it's plain data that goes back
// through the rules when it's read.
import json { Json }
import ../rules/design { Design, is_within_limits }
import ../rules/ford { Ford }
import ../rules/layout { Layout }
import ../rules/link { Parcel }
import ../rules/site { Placement, Site }
import ../rules/win { Win }
import ./outlasting { Snag, is_no_harder_to_build, outlasting_slabs }
import ./saved_ford { SavedFord }

// `fewest` is the fewest slabs that this player has crossed on.
data Kept {
  design: Design,
  plan: List<Placement> = [],
  is_received: Bool = false,
  laid: List<Placement> = [],
  fewest: Int? = none,
}

Kept is Json

// Fords are known by their ids, and listed in the order that they came.
pub type Shelf { kept: Map<Text, Kept> = Map() }
  // Neither a received ford nor its plan ever changes.
  claim every method {
    every id, was in old @kept {
      if was.is_received and @kept.get(id) is some(now) {
        now.is_received and now.design == was.design and now.plan == was.plan
      }
    }
  }

pub Shelf is Json

// What came of changing a ford. It's refused if the ford was received, or isn't as the maker saw
// it.
pub type Change = renamed | slabs_stay | slabs_returned(Snag) | refused

// Every other ford has the design, the plan, the stack and the stars that it had.
spec fn touches_only(id: Text, was: Shelf, now: Shelf) -> Bool {
  every other: Text { other == id or now.kept.get(other) == was.kept.get(other) }
}

pub fn Shelf.new() -> Shelf { Shelf {} }

// A ford that breaks a limit, or whose plan doesn't fit it, was edited by hand and is set aside.
pub fn Shelf.ford(self, id: Str) -> Ford? {
  claim if result is some(ford) {
    @kept.get(id) is some(it)
      and is_within_limits(it.design)
      and (ford.name, ford.site, ford.plan) == (it.design.name, it.design.site(), it.plan)
      and ford.id() == id
      and ford.origin != :village
  }

  // No other ford is set aside.
  claim every fitting: Layout {
    if @kept.get(id) is some(it) and is_within_limits(it.design) {
      if fitting.site == it.design.site() and fitting.laid == it.plan { result is not none }
    }
  }

  Kept { design, plan, is_received, .. } = try @kept.get(id)
  if design.flaw() is not none { return none }
  site = (try Layout.of(design.site(), plan)).site
  Ford {
    name: design.name,
    story: "",
    site,
    plan,
    origin: if is_received { :received(id) } else { :made(id) },
  }
}

pub fn Shelf.parcel(self, id: Str) -> Parcel? {
  // What's shared is the very ford that's played.
  claim if @ford(id) is some(ford) {
    result is some(it)
      and (ford.name, ford.site, ford.plan) == (it.design.name, it.design.site(), it.plan)
  }

  Kept { design, plan, .. } = try @kept.get(id)
  Parcel { design, plan }
}

pub fn Shelf.fords(self) -> List<Ford> { @kept.keys().filter_map(id => @ford(id)) }

pub fn Shelf.at(self, ford: Ford) -> SavedFord {
  from ford
  claim result.ford == ford
  claim result.laid == @kept.get(ford.id())?.laid and result.fewest == @kept.get(ford.id())?.fewest

  it = @kept.get(ford.id()) else return SavedFord { ford, laid: none, fewest: none }
  SavedFord { ford, laid: it.laid, fewest: it.fewest }
}

pub fn Shelf.make(edit self, id: Str, design: Design) {
  require not @kept.has(id)
  claim touches_only(id, old self, self)

  // It's untried, with nothing laid and no stars.
  claim @kept.get(id) == Kept { design, plan: [], is_received: false, laid: [], fewest: none }

  @kept[id] = Kept { design }
}

// Returns the id of a ford that already matches, or else adds this one under `new_id`.
pub fn Shelf.receive(edit self, new_id: Str, parcel: Parcel) -> Text {
  require not @kept.has(new_id)
  claim touches_only(new_id, old self, self)
  claim if any id, _ in old @kept { (old self).matches(id, parcel) } {
    identical(self, old self) and @matches(result, parcel)
  } else {
    Parcel { design, plan } = parcel
    result == new_id
      and @kept.get(new_id) == Kept { design, plan, is_received: true, laid: [], fewest: none }
  }

  for id, _ in @kept {
    if @matches(id, parcel) { return id }
  }

  @kept[new_id] = Kept { design: parcel.design, plan: parcel.plan, is_received: true }
  new_id
}

// A plan is a stack, so the order that it was laid in doesn't count.
fn Shelf.matches(self, id: Str, parcel: Parcel) -> Bool {
  Ford { name, site, plan, .. } = @ford(id) else return false
  name == parcel.design.name
    and site == parcel.design.site()
    and plan.size == parcel.plan.size
    and Layout.of(site, parcel.plan) is some(sent)
    and plan.all(place => sent.lies_at(place))
}

// `from` is the ford as the maker saw it, and `sources` says where each slab of `to` was in its
// pile.
pub fn Shelf.change(edit self, from: Ford, to: Design, sources: [Int?]) -> Change {
  claim touches_only(from.id(), old self, self)
  claim if result == :refused { identical(self, old self) }
  claim if (old @kept).get(from.id()) is some(was) {
    (result == :refused) == (was.is_received or not (old self).still_has(from.id(), from.site))
  }

  claim if result != :refused and (old @kept).get(from.id()) is some(was) {
    @kept.get(from.id()) is some(now) and (now, result) == was.changed(from, to, sources)
  }

  was = @kept.get(from.id()) else return :refused
  if was.is_received or not @still_has(from.id(), from.site) { return :refused }
  (now, outcome) = was.changed(from, to, sources)
  @kept[from.id()] = now
  outcome
}

// Renaming loses nothing. After any other change the ford is untried, and has no stars.
fn Kept.changed(self, from: Ford, to: Design, sources: [Int?]) -> (Kept, Change) {
  spec named = Design { ..to, name: if to.name == from.name { @design.name } else { to.name } }
  spec untried = Kept { design: named, plan: [], laid: [], fewest: none }
  claim if to.site() == from.site {
    result == (Kept { ..self, design: named }, :renamed)
  } else if outlasting_slabs(@laid, from.site, to.site(), sources) returns laid {
    result == (Kept { ..untried, laid }, :slabs_stay)
  } else if outlasting_slabs(@laid, from.site, to.site(), sources) fails snag {
    result == (untried, :slabs_returned(snag))
  }

  claim is_no_harder_to_build(@laid, from.site, result.0.laid, result.0.design.site())

  // A name that wasn't touched here doesn't undo another tab's renaming.
  design = Design { ..to, name: if to.name == from.name { @design.name } else { to.name } }
  site = to.site()
  if site == from.site { return (Kept { ..self, design }, :renamed) }
  laid = outlasting_slabs(@laid, from.site, site, sources) catch snag {
    return (Kept { design }, :slabs_returned(snag))
  }

  (Kept { design, laid }, :slabs_stay)
}

pub fn Shelf.delete(edit self, id: Str) {
  claim touches_only(id, old self, self) and not @kept.has(id)

  @kept.retain((other, _) => other != id)
}

pub fn Shelf.keep_stack(edit self, id: Str, built: Layout) {
  claim touches_only(id, old self, self)
  claim if (old self).still_has(id, built.site) and (old @kept).get(id) is some(was) {
    @kept.get(id) == Kept { ..was, laid: built.laid }
  } else {
    identical(self, old self)
  }

  if @still_has(id, built.site) and edit @kept.get(id) is some(it) { it.laid = built.laid }
}

pub fn Shelf.record_win(edit self, won: Win) {
  spec crossed = won.crossing.layout
  claim touches_only(won.ford.id(), old self, self)
  claim if (old self).still_has(won.ford.id(), crossed.site)
      and (old @kept).get(won.ford.id()) is some(was) {
    is_new_plan = not was.is_received and (was.plan.is_empty() or crossed.laid.size < was.plan.size)
    @kept.get(won.ford.id()) == Kept {
      ..was,
      plan: if is_new_plan { crossed.laid } else { was.plan },
      fewest: min(crossed.laid.size, was.fewest else crossed.laid.size),
    }
  } else {
    identical(self, old self)
  }

  // Another tab may have changed the ford, or its plan, since the travelers set out.
  id = won.ford.id()
  current = Win.of(@ford(id) else return, won.crossing) else return
  if edit @kept.get(id) is some(it) {
    if current.sets_plan() { it.plan = won.crossing.layout.laid }
    it.fewest = min(won.slabs(), it.fewest else won.slabs())
  }
}

// Another tab may have changed or deleted a ford before this one has heard.
fn Shelf.still_has(self, id: Str, site: Site) -> Bool { @ford(id)?.site == site }
