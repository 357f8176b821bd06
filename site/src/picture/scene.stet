// Paints one frame, from the back to the front.
import browser
import ../play/arrows { Arrow }
import ../play/stone { Stone }
import ../rules/site { Site }
import ./brush { Pen }
import ./camera { Camera }
import ./forces
import ./masonry { Outline }
import ./river
import ./valley

pub data Scene { stones: List<Stone>, arrows: List<Arrow>, outlines: List<Outline> }

pub fn paint(pen: Pen, camera: Camera, site: Site, scene: Scene, seconds: F64) {
  pen.translate(camera.origin.x, camera.origin.y)
  pen.scale(camera.scale, -camera.scale)
  pen.line_cap = :round
  pen.line_join = :round

  valley.draw(pen, camera, site.width, seconds)
  river.draw_far_water(pen, site.ground)
  for stone in scene.stones { masonry.draw_stone(pen, stone) }
  river.draw_near_water(pen, camera, site.width, seconds)
  for ground in site.ground { river.draw_ground(pen, camera, ground) }
  for outline in scene.outlines { masonry.draw_outline(pen, outline) }
  forces.draw(pen, scene.arrows)
}
