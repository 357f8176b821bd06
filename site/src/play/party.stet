// Where the walker and the donkey are, and how they hold themselves.
import ../rules/block { Block }
import ../rules/footsteps { Traveler, donkey_length }
import ./path { Legs, legs_at }
import ./vector { Vector }

pub data Party { walker: Legs, donkey_front: Legs, donkey_hind: Legs, has_arms_up: Bool = false }

pub fn Party.new(blocks: [Block], walker: F64, donkey: F64) -> Party {
  Party {
    walker: legs_at(blocks, walker),
    donkey_front: legs_at(blocks, donkey),
    donkey_hind: legs_at(blocks, donkey - F64(donkey_length)),
  }
}

// The walker throws up her arms, whichever of them it is that falls.
pub fn Party.upset(edit self, traveler: Traveler, place: Vector, seconds: F64) {
  @has_arms_up = true
  match traveler {
    :walker => @walker = kicking(place, seconds)
    :donkey => {
      half = Vector(F64(donkey_length) / 2.0, 0.2 * (4.0 * seconds).sin())
      @donkey_front = kicking(place + half, seconds)
      @donkey_hind = kicking(place - half, seconds + 1.0)
    }
  }
}

fn kicking(ground: Vector, seconds: F64) -> Legs {
  kick = Vector(0.3 * (14.0 * seconds).sin(), 0.0)
  Legs { ground, feet: [ground + kick, ground - kick] }
}
