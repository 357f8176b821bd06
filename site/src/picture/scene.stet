// Paints one frame, from the back to the front.
import browser
import ../play/arrows { Arrow }
import ../play/party { Party }
import ../play/path { Mark }
import ../play/stone { Stone }
import ../play/vector { Vector }
import ../play/wreck { Splash }
import ../rules/site { Site }
import ./brush { Pen }
import ./camera { Camera }
import ./forces
import ./markers
import ./masonry { Outline }
import ./river
import ./travelers
import ./valley

pub data Scene {
  stones: List<Stone>,
  arrows: List<Arrow> = [],
  outlines: List<Outline> = [],
  marks: List<Mark> = [],
  splashes: List<Splash> = [],
  party: Party,
}

pub fn paint(pen: Pen, size: Vector, site: Site, scene: Scene, seconds: F64) {
  camera = Camera(size, site.width)
  pen.translate(camera.origin.x, camera.origin.y)
  pen.scale(camera.scale, -camera.scale)
  pen.line_cap = :round
  pen.line_join = :round

  valley.draw(pen, camera, site.width, seconds)
  river.draw_far_water(pen, site.ground)
  markers.draw_stakes(pen, site, seconds)
  for stone in scene.stones { masonry.draw_stone(pen, stone) }
  for stone in scene.stones { masonry.draw_weight(pen, camera, stone) }
  Party { walker, donkey_front, donkey_hind, has_arms_up } = scene.party
  travelers.draw_donkey(pen, donkey_front, donkey_hind, site.hoof_weight, seconds)
  travelers.draw_walker(pen, walker, has_arms_up, seconds)
  river.draw_near_water(pen, camera, site.width, seconds)
  for ground in site.ground { river.draw_ground(pen, camera, ground) }
  markers.draw_numbers(pen, camera, site.width)
  for splash in scene.splashes { river.draw_splash(pen, splash) }
  for outline in scene.outlines { masonry.draw_outline(pen, outline) }
  for mark in scene.marks { markers.draw_mark(pen, mark) }
  forces.draw(pen, camera, scene.arrows, scene.stones.map(it => masonry.weight_patch(camera, it)))
}
