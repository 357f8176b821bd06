import ../play/journey { Journey }
import ../rules/fords
import ../rules/stack { Stack }

test "on a phone, each push's number is 11 pixels high, in the picture and clear of the others" {
  ford = fords.all[each(0..fords.all.size)]
  phone = Camera(Vector(390.0, 234.0), ford.site.width)
  var trip = Journey(Stack.rebuild(ford.site, ford.plan) else panic("the plan stands"))
  while not trip.has_ended() {
    tags = tags_for(phone, trip.arrows())
    for index, tag in tags {
      expect tag.size.y / tag_height * number_height * phone.scale > 10.99
      expect tag.center.y - tag.size.y / 2.0 > phone.bottom_right().y
      expect tags[..index].all(other => (other.center - tag.center).length() >= tag.size.y)
    }

    trip.advance(0.5)
  }
}
