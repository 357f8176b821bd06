// What there is to see just now.
import ../picture/scene { Scene }
import ../play/arrows { arrows_of }
import ../play/stone { stones_of }
import ./works

pub live current = Scene {
  stones: stones_of(works.built.layout),
  arrows: arrows_of(works.built.layout, works.built.balance),
}
