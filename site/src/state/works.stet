// The ford that the player is at, and what they've built there.
import ../rules/fords { Ford }
import ../rules/stack { Stack }

pub var ford_index = 0
pub var built = opening_stack(fords.all[0])

pub live ford = fords.all[@ford_index]

fn opening_stack(at: Ford) -> Stack {
  Stack.rebuild(at.site, at.plan[..at.head_start]) else panic("the mason's start stands")
}

pub fn build(take next: Stack) { @built = next }
