// The last thing that happened, for the line under the picture.

pub type Tone = plain | good | bad

pub data News { text: Text, tone: Tone = :plain }

pub var latest: News? = none

pub fn tell(text: Str, tone: Tone = :plain) { @latest = News { text, tone } }

pub fn clear() { @latest = none }
