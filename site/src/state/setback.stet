// The fall that Carry on goes by. It isn't saved, so no other tab hears of it.
import ../play/journey { Trouble }
import ../rules/ford { Ford }
import ./works

pub data Setback { ford: Ford, trouble: Trouble }

pub var latest: Setback? = none

// A fall is only remembered at the ford where it happened, and while that has the same settings.
tested claim if @latest is some(it) {
  it.ford.id() == works.ford.id() and it.ford.site == works.ford.site
}

pub fn remember(trouble: Trouble) {
  claim never uses Storage.set

  @latest = Setback { ford: works.ford, trouble }
}

pub fn forget() { @latest = none }
