// A ford that has been crossed. Stars are given for one of these, and for nothing else.
import ./crossing { Crossing }
import ./ford { Ford }
import ./village

pub type Win { pub readonly ford: Ford, pub readonly crossing: Crossing }
  claim @crossing.is_over()
  claim @crossing.layout.site == @ford.site
  claim @ford.origin != :village or village.fords.has(@ford)

// A copy has the same site as its original, so the caller has to say which was crossed.
pub fn Win.of(ford: Ford, crossing: Crossing) -> Win? {
  spec is_a_ford = ford.origin != :village or village.fords.has(ford)
  claim (result is not none)
    == (crossing.is_over() and ford.site == crossing.layout.site and is_a_ford)
  claim if result is some(win) { win.ford == ford and win.crossing == crossing }

  if not crossing.is_over() or crossing.layout.site != ford.site { return none }
  if ford.origin == :village and not village.fords.has(ford) { return none }
  Win { ford, crossing }
}

pub fn Win.slabs(self) -> Int { @crossing.layout.laid.size }

// Whether the stack that was crossed becomes the ford's plan.
pub fn Win.sets_plan(self) -> Bool {
  @ford.origin is :made(_) and (@ford.is_untried() or @slabs() < @ford.plan.size)
}

pub fn Win.stars(self) -> Int {
  claim result == if @ford.is_untried() { 3 } else { @ford.stars(@crossing.layout.laid.size) }

  if @ford.is_untried() { 3 } else { @ford.stars(@slabs()) }
}
