// The travelers' try at what has been built.
import ../play/journey { Journey }
import ../play/words
import ./news
import ./works

const strides_a_second = 4.5
const hurried_strides_a_second = 20.0

// This is kept after it ends, so that its marks show until the player builds again.
pub var journey: Journey? = none
pub var is_hurried = false

pub live is_under_way = @journey is some(trip) and not trip.has_ended()
pub live is_won = @journey is some(trip) and trip.has_ended() and trip.crossing.is_over()

pub fn start() {
  @journey = Journey(works.built)
  @is_hurried = false
  news.clear()
}

pub fn hurry() { @is_hurried = true }

pub fn call_back() { @journey = none }

pub fn advance(seconds: F64) {
  if not @is_under_way { return }
  var trip = @journey else return
  trip.advance(seconds * (if @is_hurried { hurried_strides_a_second } else { strides_a_second }))
  @journey = trip
  if trip.has_ended() { conclude(trip) }
}

fn conclude(trip: Journey) {
  if trip.mishap is some(mishap) {
    return news.tell(words.describe_mishap(trip.last_tried(), mishap), tone: :bad)
  }

  news.tell(words.describe_win(works.ford, trip.crossing.layout.laid.size), tone: :good)
}
