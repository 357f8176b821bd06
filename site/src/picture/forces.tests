import ../play/arrows { arrows_at_rest, with_clear_label }
import ../play/journey { Journey }
import ../play/stone { stones_of }
import ../rules/stack { Stack }
import ../rules/village
import ./masonry { weight_patch }

test "on a phone, each push's number is 11 pixels high, in the picture and clear of every other number" {
  ford = village.fords[each(0..village.fords.size)]
  phone = Camera(Vector(390.0, 234.0), ford.site.width)
  built = Stack.rebuild(ford.site, ford.plan) else panic("the plan stands")
  weights = stones_of(built.layout)
    .map(it => weight_patch(phone, with_clear_label(it, arrows_at_rest(built))))
  var trip = Journey(built)
  while not trip.has_ended() {
    tags = tags_for(phone, trip.arrows(), weights)
    for index, tag in tags {
      expect tag.size.y / tag_height * number_height * phone.scale > 10.99
      expect tag.center.y - tag.size.y / 2.0 > phone.bottom_right().y
      expect tags[..index].all(other => (other.center - tag.center).length() >= tag.size.y)
      expect weights.all(it => it.is_clear_of(tag.patch()))
    }

    trip.advance(0.5)
  }
}
