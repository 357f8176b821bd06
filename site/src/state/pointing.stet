// Turns the pointer's events into moves. A slab can be dragged into place, or picked up by one
// click and laid by another.
import page
import ../picture/camera { Camera }
import ../play/hand { slab_near }
import ../play/vector { Vector }
import ./holding
import ./trial
import ./works

// A press that wanders less than this is a click.
const click_pixels = 6.0

// Only the pointer that began a gesture can go on with it.
data Press { pointer: Int, from: Vector, lets_go: Bool }

var press: Press? = none

// This runs from the pointer to the slab's center, so that a slab doesn't jump when it's grabbed.
var grip = Vector {}

// However a slab is picked up, the pointer's hold on the one before is over.
pub fn pick_up(slab: Int) {
  holding.pick_up(slab)
  @press = none
  @grip = Vector {}
}

pub fn press_pile(event: PointerEvent, slab: Int) {
  if not can_begin(event) { return }
  if holding.slab == slab { return holding.put_back() }
  pick_up(slab)
  begin(event, lets_go: false)
}

pub fn press_picture(event: PointerEvent) {
  if not can_begin(event) { return }
  point = point_of(event) else return
  if holding.held is not none {
    holding.move_to(point + @grip)
    return begin(event, lets_go: true)
  }

  // Nobody has to wait for a fall to finish.
  trial.clear_wreckage()
  reach = if event.touch { 0.8 } else { 0.1 }
  pick_up(slab_near(works.built.layout, point, reach) else return)
  @grip = (holding.held?.center else point) - point
  begin(event, lets_go: false)
}

pub fn drag(event: PointerEvent) {
  current = @press else return
  if current.pointer != event.id { return }
  if not current.lets_go and (pixel_of(event) - current.from).length() < click_pixels { return }
  @press = Press { ..current, lets_go: true }
  holding.move_to(point_of(event).map(point => point + @grip))
}

// A slab that was picked up by a click follows the pointer over the picture.
pub fn hover(event: PointerEvent) {
  if @press is not none { return drag(event) }
  if point_of(event) is some(point) { holding.move_to(point + @grip) }
}

pub fn release(event: PointerEvent) {
  if finish(event) is some(ended) and ended.lets_go { holding.let_go() }
}

pub fn interrupt(event: PointerEvent) {
  if finish(event) is not none { holding.cancel() }
}

fn can_begin(event: PointerEvent) -> Bool {
  event.button == 0 and (holding.held is none or @press is none or @press?.pointer == event.id)
}

fn begin(event: PointerEvent, lets_go: Bool = false) {
  @press = Press { pointer: event.id, from: pixel_of(event), lets_go }
}

fn finish(event: PointerEvent) -> Press? {
  if @press?.pointer == event.id { @press.take() } else { none }
}

fn pixel_of(event: PointerEvent) -> Vector { Vector(event.client_x, event.client_y) }

// Where the pointer is in the picture, or none if it's outside.
fn point_of(event: PointerEvent) -> Vector? {
  box = try page.rect("#ford")
  pixel = pixel_of(event) - Vector(box.x, box.y)
  if not (0.0 <= pixel.x <= box.width and 0.0 <= pixel.y <= box.height) { return none }
  Camera(Vector(box.width, box.height), works.ford.site.width).point_at(pixel)
}
