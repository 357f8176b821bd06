// Gathers the pushes of a balance into one force at each contact, which is what an arrow shows.
import ./statics { Balance, Structure, downward, grain, is_balance, upward }

// `upper` and `lower` are positions in a structure's blocks. The force is over the balance's scale,
// as a push's is, and acts where `x` is `moment / force`.
pub data Contact { upper: Int, lower: Int, force: Int = 0, moment: Int = 0 }

pub fn contacts_of(structure: Structure, balance: Balance) -> List<Contact> {
  proved require is_balance(structure, balance)
  claim has_each_contact_once(structure, result)
  claim every contact in result { pushes_within(structure, contact) }
  claim every slab in 0..structure.loose { is_held_up(structure, result, balance.scale, slab) }

  var contacts = idle_contacts(structure)
  for done, push in balance.pushes {
    invariant every contact in contacts { pushes_within(structure, contact) }
    invariant every slab in 0..structure.loose {
      force_on(contacts, slab) == balance.pushes[..done].sum(it => upward(it, slab))
    }

    invariant every slab in 0..structure.loose {
      moment_on(contacts, slab) == balance.pushes[..done].sum(it => upward(it, slab) * it.x)
    }

    index = contacts.find_where(it => it.upper == push.upper and it.lower == push.lower)
      else panic("stones only push where they touch")
    contacts[index].force += push.force
    contacts[index].moment += push.force * push.x
  }

  contacts
}

fn idle_contacts(structure: Structure) -> List<Contact> {
  claim has_each_contact_once(structure, result)
  claim every contact in result { contact.force == 0 and contact.moment == 0 }

  var contacts = List<Contact>()
  for upper in 0..structure.loose {
    for lower, support in structure.blocks {
      invariant has_contacts_before(structure, contacts, upper, lower)

      if structure.blocks[upper].rests_on(support) { contacts.push(Contact { upper, lower }) }
    }
  }

  contacts
}

// Whether a slab lies on a block for a column or more.
spec fn lies_on(structure: Structure, upper: Int, lower: Int) -> Bool {
  if not (0 <= upper < structure.loose and 0 <= lower < structure.blocks.size) { return false }
  (slab, support) = (structure.blocks[upper], structure.blocks[lower])
  slab.bottom == support.top and slab.left < support.right and support.left < slab.right
}

spec fn has_each_contact_once(structure: Structure, contacts: [Contact]) -> Bool {
  (every contact in contacts { lies_on(structure, contact.upper, contact.lower) })
    and (every upper in 0..structure.loose {
      every lower in 0..structure.blocks.size {
        if lies_on(structure, upper, lower) { has_contact(contacts, upper, lower) }
      }
    })
    and has_no_repeats(contacts)
}

// The same, for the pairs of blocks that come before this one.
spec fn has_contacts_before(
  structure: Structure,
  contacts: [Contact],
  upper: Int,
  lower: Int,
) -> Bool {
  (every it in contacts {
    lies_on(structure, it.upper, it.lower)
      and (it.upper < upper or (it.upper == upper and it.lower < lower))
  })
    and (every slab in 0..structure.loose {
      every support in 0..structure.blocks.size {
        if lies_on(structure, slab, support)
            and (slab < upper or (slab == upper and support < lower)) {
          has_contact(contacts, slab, support)
        }
      }
    })
    and has_no_repeats(contacts)
}

spec fn has_contact(contacts: [Contact], upper: Int, lower: Int) -> Bool {
  any contact in contacts { contact.upper == upper and contact.lower == lower }
}

spec fn has_no_repeats(contacts: [Contact]) -> Bool {
  every i in 0..contacts.size {
    every j in 0..i {
      contacts[i].upper != contacts[j].upper or contacts[i].lower != contacts[j].lower
    }
  }
}

// The force never pulls, and acts at a point that's on both blocks.
spec fn pushes_within(structure: Structure, contact: Contact) -> Bool {
  Contact { upper, lower, force, moment } = contact
  slab = structure.blocks.get(upper) else return false
  support = structure.blocks.get(lower) else return false
  (left, right) = (max(slab.left, support.left), min(slab.right, support.right))
  force >= 0 and force * grain * left <= moment <= force * grain * right
}

// The forces under a slab, less those on top of it, match the weight on it and its leverage.
spec fn is_held_up(structure: Structure, contacts: [Contact], scale: Int, slab: Int) -> Bool {
  force_on(contacts, slab) == scale * structure.loads.sum(load => downward(load, slab))
    and moment_on(contacts, slab)
      == scale * structure.loads.sum(load => downward(load, slab) * load.x)
}

spec fn force_on(contacts: [Contact], slab: Int) -> Int {
  contacts.sum(contact => toward(contact, slab, contact.force))
}

spec fn moment_on(contacts: [Contact], slab: Int) -> Int {
  contacts.sum(contact => toward(contact, slab, contact.moment))
}

spec fn toward(contact: Contact, slab: Int, amount: Int) -> Int {
  (if contact.upper == slab { amount } else { 0 })
    - (if contact.lower == slab { amount } else { 0 })
}
