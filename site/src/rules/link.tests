import ./heaps { Drop, design_from, held_over, stacks }
import ./samples { at, duck_ditch, propped, walked }
import ./village

const shared = Parcel { design: duck_ditch, plan: propped }

fn altered(from: Str, to: Str) -> Text {
  expect json.encode(shared).contains(from)
  codec.base64_url(json.encode(shared).replace(from, to))
}

fn with_plan(plan: [Placement]) -> Text { codec.base64_url(json.encode(Parcel { ..shared, plan })) }

test "a link opens as the ford and the plan that were shared, whatever its name" {
  ford = village.fords[each(0..village.fords.size)]
  name = each(ford.name, `<b>"50%" #1 & \ = 🦆 é`)
  parcel = Parcel { design: Design { ..Design(ford), name }, plan: ford.plan }
  expect unpack(pack(parcel)) == parcel
}

test "a link that's cut off anywhere is unreadable" {
  whole = pack(shared)
  for size in 0..whole.size { expect unpack(whole[..size]) fails Refusal.unreadable }
}

test "a link that breaks a limit is refused" {
  expect unpack(altered(`"weight":20`, `"weight":1000000000000`)) fails Refusal.flawed(
    :bad_number(:slab_weight)
  )
  expect unpack(altered(`"weight":20`, `"weight":2.5`)) fails Refusal.unreadable
  expect unpack(altered(`"length":4`, `"length":6`)) fails Refusal.flawed(:no_water)
}

test "a link whose plan doesn't cross is refused" {
  expect unpack(altered(`"hoof_weight":3`, `"hoof_weight":4`)) fails Refusal.no_crossing(:fell(_))
  expect unpack(with_plan([at(0, 3, 0), at(0, 3, 1)])) fails Refusal.slab_laid_twice
  expect unpack(with_plan(propped + [at(each(2, -1), 9, 0)])) fails Refusal.unknown_slab
  expect unpack(with_plan([])) fails Refusal.no_plan
  expect unpack(with_plan([at(1, 0, 0)])) fails Refusal.no_crossing(:blocked(:open_water))
  for plank in [at(0, 2, 0), at(0, 3, 1), at(0, Int.max_value(), 0), at(0, 3, Int.min_value())] {
    expect unpack(with_plan([plank])) fails Refusal.no_stack
  }
}

test "no link is given for a plan that doesn't cross" {
  expect pack(Parcel {
    ..shared,
    design: Design { ..duck_ditch, hoof_weight: 4 },
  }) fails Refusal.no_crossing(_)

  expect pack(Parcel { ..shared, plan: [] }) fails Refusal.no_plan
}

test "a heap at any ford has a link just if the travelers get over it" (
  numbers: [u8; 7],
  drops: [Drop; 12],
) {
  design = design_from(numbers, drops)
  expect design.flaw() is none
  for built in stacks(design.site(), held_over(design, drops)) {
    parcel = Parcel { design: copy design, plan: built.layout.laid }
    if walked(built).is_over() {
      expect unpack(pack(parcel)) == parcel
    } else {
      expect pack(parcel) fails Refusal.no_crossing(_) | Refusal.no_plan
    }
  }
}
