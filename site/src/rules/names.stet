// Words for moves. A name is worked out from the steps, so a move is always called the same thing.
import ./body { Gesture }
import ./moves { Move }

const flourishes: List<Text> = """
  Cheeky Bondi Midnight Gumnut Wagga Dapper Billabong Saucy Velvet Rowdy Sunday Wattle
  Grand Outback Dizzy Mango Daintree Bonza Secret Electric Jolly Darwin Posh
  """.words()
  .list()
  .map(word => copy word)

table words_for(gesture: Gesture) -> (Str, Str) {
  :nod      => ("Nodding", "Nod")
  :bow      => ("Courtly", "Bow")
  :headbang => ("Metal", "Headbang")
  :sway     => ("Dreamy", "Sway")
  :peek     => ("Nosy", "Peekaboo")
  :roll     => ("Loopy", "Roll")
  :tap      => ("Tapping", "Tap")
  :patter   => ("Twinkle", "Tiptoe")
  :stomp    => ("Thunder", "Stomp")
  :hop      => ("Pogo", "Hop")
  :kick     => ("Karate", "Can-can")
  :shuffle  => ("Sideways", "Shuffle")
  :twirl    => ("Cyclone", "Twirl")
  :flick    => ("Flicking", "Flick")
  :fan      => ("Royal", "Sunburst")
  :ripple   => ("Breezy", "Ripple")
  :quiver   => ("Fizzy", "Shimmy")
  :shrug    => ("Casual", "Shrug")
  :flap     => ("Flying", "Flutter")
  :wave     => ("Disco", "Wave")
  :spread   => ("Soaring", "Angel")
}

// Gives a name such as "Cheeky Royal Bow".
pub fn name_of(move: Move) -> Text {
  gestures = move.gestures()
  var mix = move.beats()
  for gesture in gestures { mix = (mix * 7 + Int(gesture)) % flourishes.size }
  noun = words_for(gestures[0]).1
  second = gestures.get(1) else return "{flourishes[mix]} {noun}"
  "{flourishes[mix]} {words_for(second).0} {noun}"
}

// Gives words such as "bows with crest fans, then hops".
pub fn describe(move: Move) -> Text {
  steps = move.steps.map(step => step.gestures().map(gesture => gesture.label).join(" with "))
  steps.join(", then ")
}
