// A ford that has been crossed. Stars are given for one of these, and for nothing else.
import ./crossing { Crossing }
import ./fords { Ford }

pub type Win { pub readonly ford: Ford, pub readonly crossing: Crossing }
  claim @crossing.is_over()
  claim fords.all.has(@ford) and @crossing.layout.site == @ford.site

// The ford is found from the crossing, so that no caller can name the wrong one.
pub fn Win.of(crossing: Crossing) -> Win? {
  claim (result is not none)
    == (crossing.is_over() and any ford in fords.all { ford.site == crossing.layout.site })
  claim if result is some(win) { win.crossing == crossing }

  if not crossing.is_over() { return none }
  Win { ford: try fords.all.first_where(ford => ford.site == crossing.layout.site), crossing }
}

pub fn Win.slabs(self) -> Int { @crossing.layout.laid.size }

pub fn Win.stars(self) -> Int {
  claim result == @ford.stars(@crossing.layout.laid.size)

  @ford.stars(@slabs())
}
