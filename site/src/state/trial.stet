// The travelers' try at what has been built.
import ../play/journey { Journey }
import ../play/words
import ../play/wreck { Wreck }
import ../rules/stack { Fall }
import ./news
import ./saves
import ./setback
import ./sound
import ./works

const strides_a_second = 4.5
const hurried_strides_a_second = 20.0
const wreck_seconds = 3.5

// This is kept after it ends, so that its marks show until the player builds again.
pub var journey: Journey? = none
pub var is_hurried = false

// A fall that's being shown. What's built is untouched, and shows again afterward.
pub var wreckage: Wreck? = none

pub live is_under_way = @journey is some(trip) and not trip.has_ended()
pub live blame = @journey?.blame()
pub live won = @journey?.won(works.ford)
pub live is_won = @won is not none

// The travelers are only ever on the stack that's built.
tested claim if @journey is some(trip) { trip.crossing.layout == works.built.layout }

pub fn start(take trip: Journey) {
  @journey = trip
  @is_hurried = false
}

pub fn hurry() { @is_hurried = true }

pub fn call_back() {
  @journey = none
  @wreckage = none
}

pub fn topple(what: Fall) { @wreckage = Wreck(what) }

pub fn clear_wreckage() { @wreckage = none }

pub fn advance(seconds: F64) {
  if @is_under_way { walk(seconds) } else { tumble(seconds) }
}

fn tumble(seconds: F64) {
  var next = @wreckage else return
  splashes = next.splashes.size
  next.advance(seconds)
  if next.splashes.size > splashes { sound.splash() }
  @wreckage = if next.seconds < wreck_seconds { next } else { none }
}

fn walk(seconds: F64) {
  var trip = @journey else return
  steps = trip.crossing.held.size
  trip.advance(seconds * (if @is_hurried { hurried_strides_a_second } else { strides_a_second }))
  if trip.crossing.held.size > steps { sound.footfall() }
  @journey = trip
  if trip.has_ended() { conclude(trip) }
}

fn conclude(trip: Journey) {
  if trip.mishap is some(mishap) and trip.trouble() is some(trouble) {
    if mishap is :fell(what) {
      topple(what.fall)
      setback.remember(trouble)
    }

    return news.tell(words.describe_mishap(trouble, mishap), tone: :bad)
  }

  earned = trip.won(works.ford) else panic("a journey ends in a mishap or a win")
  sound.fanfare()
  news.tell(words.describe_win(earned), tone: :good)
  setback.forget()
  saves.record_win(earned)
}
