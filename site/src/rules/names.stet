// Words for moves. A name is worked out from the steps, and numbered if another move has it.
import ./body { Gesture }
import ./moves { Move }

const flourishes: List<Text> = """
  Cheeky Bondi Midnight Gumnut Wagga Dapper Billabong Saucy Velvet Rowdy Sunday Wattle
  Grand Outback Dizzy Mango Daintree Bonza Secret Electric Jolly Darwin Posh
  """.words()
  .list()
  .map(word => copy word)

// Gives an adjective, a name for a move that the gesture leads, and one for a dancer who loves it.
table words_for(gesture: Gesture) -> (Str, Str, Str) {
  :nod      => ("Nodding", "Nod", "A nodder")
  :bow      => ("Courtly", "Bow", "A courtier")
  :headbang => ("Metal", "Headbang", "A metalhead")
  :sway     => ("Dreamy", "Sway", "A romantic")
  :peek     => ("Nosy", "Peekaboo", "A busybody")
  :roll     => ("Loopy", "Roll", "A hypnotist")
  :tap      => ("Tapping", "Tap", "A tap dancer")
  :patter   => ("Twinkle", "Tiptoe", "A ballerina")
  :stomp    => ("Thunder", "Stomp", "A thunderfoot")
  :hop      => ("Pogo", "Hop", "A punk")
  :kick     => ("Karate", "Cancan", "A cabaret star")
  :shuffle  => ("Sideways", "Shuffle", "A smooth operator")
  :twirl    => ("Cyclone", "Twirl", "A whirlwind")
  :flick    => ("Flicking", "Flick", "A fidget")
  :fan      => ("Royal", "Sunburst", "A show-off")
  :ripple   => ("Breezy", "Ripple", "A surfer")
  :quiver   => ("Fizzy", "Shimmy", "A live wire")
  :shrug    => ("Casual", "Shrug", "A cool customer")
  :flap     => ("Flying", "Flutter", "An aviator")
  :wave     => ("Disco", "Wave", "A disco legend")
  :spread   => ("Soaring", "Angel", "A diva")
}

// Gives a name such as "Cheeky Royal Bow".
fn usual_name(move: Move) -> Text {
  gestures = move.gestures()
  var mix = move.beats()
  for gesture in gestures { mix = (mix * 7 + Int(gesture)) % flourishes.size }
  (_, noun, _) = words_for(gestures[0])
  second = gestures.get(1) else return "{flourishes[mix]} {noun}"
  (adjective, _, _) = words_for(second)
  "{flourishes[mix]} {adjective} {noun}"
}

// Gives the usual name if that's free, or else the first that is of "… No. 2", "… No. 3" and so on.
pub fn first_free_name(move: Move, is_taken: pure fn(Str) -> Bool) -> Text {
  claim not is_taken(result)

  usual = usual_name(move)
  var name = usual, number = 1
  while is_taken(name) {
    number += 1
    name = "{usual} No. {number}"
  }

  name
}

// Gives words such as "bows with crest fans, then hops".
pub fn describe(move: Move) -> Text {
  steps = move.steps.map(step => step.gestures().map(gesture => gesture.label).join(" with "))
  steps.join(", then ")
}

// Sums up a dancer by its favorite gestures, of which the best loved comes first.
pub fn title_of(favorites: [Gesture]) -> Text {
  first = favorites.first() else return "A fledgling with no style yet"
  (_, _, dancer) = words_for(first)
  second = favorites.get(1) else return "{dancer} through and through"
  "{dancer} with a weakness for {second.label}"
}
