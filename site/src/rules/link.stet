// What a link holds. It's checked in the same way as it's written, and as it's read.
import codec
import json { Json }
import ./crossing { Crossing, Mishap }
import ./design { Design, Flaw, is_within_limits }
import ./site { Placement, Site }
import ./stack { Stack }

pub data Parcel { design: Design, plan: List<Placement> = [] }

// Links outlive the page that wrote them.
pub Parcel is Json { is_saved = true }

pub type Refusal =
  | unreadable
  | flawed(Flaw)
  | no_plan
  | unknown_slab
  | slab_laid_twice
  | no_stack
  | no_crossing(Mishap)

// This very plan stands at this very site, and has been crossed there. What that takes is claimed
// on Stack and Crossing.
pub spec fn carries_both(site: Site, plan: [Placement]) -> Bool {
  (any built: Stack { built.layout.site == site and built.layout.laid == plan })
    and (any trip: Crossing {
      trip.layout.site == site and trip.layout.laid == plan and trip.is_over()
    })
}

pub spec fn is_sound(parcel: Parcel) -> Bool {
  is_within_limits(parcel.design) and carries_both(parcel.design.site(), parcel.plan)
}

// Fails with a Refusal.
pub fn pack(parcel: Parcel) -> Text {
  claim succeeds == is_sound(parcel)
  claim if succeeds { decode(result) == parcel }

  check(parcel)
  encode(parcel)
}

// Fails with a Refusal.
pub fn unpack(text: Str) -> Parcel {
  claim succeeds == (decode(text) is some(it) and is_sound(it))
  claim if succeeds { is_sound(result) and decode(text) == result }

  parcel = decode(text) else fail Refusal.unreadable
  check(parcel)
  parcel
}

// A link that was given out is never refused, and opens as exactly the ford and plan that were
// shared.
pub proof fn links_open_as_shared(parcel: Parcel) {
  claim if pack(parcel) returns text {
    (if unpack(text) returns opened { opened == parcel }) and not (unpack(text) fails _)
  }
}

fn encode(parcel: Parcel) -> Text {
  claim decode(result) == parcel

  codec.base64_url(json.encode(parcel))
}

fn decode(text: Str) -> Parcel? {
  json.decode<Parcel>(try codec.from_base64(text)) catch _ { return none }
}

fn check(parcel: Parcel) {
  claim succeeds == is_sound(parcel)

  // Each slab of the plan is one of the pile's, and is used just once.
  claim if succeeds {
    every index, place in parcel.plan {
      0 <= place.slab < parcel.design.slabs.size
        and every other in parcel.plan[..index] { other.slab != place.slab }
    }
  }

  Parcel { design, plan } = parcel
  if design.flaw() is some(flaw) { fail Refusal.flawed(flaw) }
  site = design.site()
  built = Stack.rebuild(site, plan) else fail why_no_stack(site, plan)
  var trip = Crossing(built)
  mishap = trip.finish() else return
  fail if plan.is_empty() { Refusal.no_plan } else { Refusal.no_crossing(mishap) }
}

fn why_no_stack(site: Site, plan: [Placement]) -> Refusal {
  if plan.any(it => not site.has_slab(it.slab)) { return :unknown_slab }
  if Set.of(plan.map(it => it.slab)).size < plan.size { :slab_laid_twice } else { :no_stack }
}
