// What a cockatoo's body can do, and how fast. A cycle is one whole gesture, out and back.
import ./pulse { Period }

// Each part is like a pendulum, with a length of cycle that comes easiest.
pub table Part | label: Str | comfortable_ms: Int {
  head         | "Head"     | 620
  feet         | "Feet"     | 230
  crest        | "Crest"    | 400
  wings        | "Wings"    | 1200
}

// No cycle of a gesture can take less than its `quickest_ms`.
pub table Gesture | part: Part | quickest_ms: Int | label: Str {
  nod             | :head      | 260              | "nods"
  bow             | :head      | 520              | "bows"
  headbang        | :head      | 300              | "headbangs"
  sway            | :head      | 600              | "sways"
  peek            | :head      | 440              | "peeks"
  roll            | :head      | 640              | "head rolls"
  tap             | :feet      | 140              | "toe taps"
  patter          | :feet      | 150              | "tiptoes"
  stomp           | :feet      | 280              | "stomps"
  hop             | :feet      | 400              | "hops"
  kick            | :feet      | 480              | "high kicks"
  shuffle         | :feet      | 800              | "shuffles"
  twirl           | :feet      | 900              | "twirls"
  flick           | :crest     | 180              | "flicks"
  fan             | :crest     | 420              | "crest fans"
  ripple          | :crest     | 320              | "crest ripples"
  quiver          | :crest     | 200              | "crest quivers"
  shrug           | :wings     | 260              | "shrugs"
  flap            | :wings     | 360              | "flaps"
  wave            | :wings     | 560              | "wing waves"
  spread          | :wings     | 850              | "wing spreads"
}

// The small gesture with which a part keeps time when a move has no other use for it.
pub table idle_gesture(part: Part) -> Gesture {
  :head  => :nod
  :feet  => :tap
  :crest => :flick
  :wings => :shrug
}

// How long a cycle lasts, measured against the beat.
pub table Pace | half_beats: Int | label: Str {
  double       | 1               | "double time"
  single       | 2               | "on the beat"
  half         | 4               | "half time"
  third        | 6               | "waltz time"
  quarter      | 8               | "quarter time"
}

// Whether whole cycles at this pace fill the beats exactly, and each has the time that it needs.
pub fn can_keep_pace(gesture: Gesture, pace: Pace, beats: Int, period: Int) -> Bool {
  (2 * beats) % pace.half_beats == 0 and pace.half_beats * period >= 2 * gesture.quickest_ms
}

// How far a pace is from the part's own speed. It's 100 at that speed, and 200 at twice or half it.
fn strain(part: Part, pace: Pace, period: Period) -> Int {
  cycle = pace.half_beats * period / 2
  100 * max(cycle, part.comfortable_ms) / min(cycle, part.comfortable_ms)
}

// The most comfortable pace at which a gesture can fill these beats, if there's any.
pub fn easiest_pace(gesture: Gesture, beats: Int, period: Period) -> Pace? {
  claim if result is some(pace) { can_keep_pace(gesture, pace, beats, period) }
  claim every other: Pace {
    if can_keep_pace(gesture, other, beats, period) {
      result is some(pace)
        and strain(gesture.part, pace, period) <= strain(gesture.part, other, period)
    }
  }

  possible = Pace.all.filter(pace => can_keep_pace(gesture, pace, beats, period))
  possible.min_by(pace => strain(gesture.part, pace, period))
}
