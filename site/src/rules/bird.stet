// The bird from moment to moment: it listens, chooses and dances.
import random { Rng }
import ./beat_finder { Sound }
import ./choice { Boredom, Occasion, Refusal, choose, refusal }
import ./counter { Counter }
import ./dance { Dance }
import ./ear { Belief, Ear }
import ./memory { Memory }
import ./moves { Move, groove }
import ./nap { Nap }
import ./news { News }
import ./pulse { Period, Pulse, longest_period }
import ./spotlight { Spotlight, aim, is_aimed }

// After a move that it hasn't learned, the bird keeps time and waits to hear what you thought. With
// a count, it waits for at least the shorter time, and then for a one.
const pause_beats = 4
const counted_pause_beats = 3

pub type Bird {
  pub readonly ear: Ear = Ear(),
  pub readonly dance: Dance? = none,
  pub readonly boredom: Boredom = Boredom(),
  pub readonly spotlight: Spotlight? = none,
  pub readonly request: Move? = none,
  // How long it has kept time since its latest move, if that's one that it hasn't learned.
  beats_paused: Size? = none,
  nap: Nap = Nap(),
  rng: Rng,
}
  // It neither dances nor takes applause in its sleep.
  claim @nap.started is none or (@dance is none and @spotlight is none)
  // A request or applause can't interrupt a dance, and only `advance` tells the ear anything.
  claim every pub method except [advance, lie_down] { @dance == old @dance }
  claim every method except [advance, lie_down] { @ear == old @ear }
  // Nor can either of them cure boredom, or a request move the spotlight.
  claim every pub method except [advance, refresh] { @boredom == old @boredom }
  claim every pub method except [advance, lie_down, take_applause] { @spotlight == old @spotlight }
  claim every pub method except [advance] { @beats_paused == old @beats_paused }

pub fn Bird.new(seed: Int) -> Bird { Bird { rng: random.new(seed) } }

// Moves on to `now`. The bird isn't told which tune is playing, or its tempo.
pub fn Bird.advance(
  edit self,
  queued: [Sound],
  now: Int,
  memory: Memory,
  occasion: Occasion,
) -> ignorable News? {
  claim before Ear.listen(_, offered, time) { offered == queued and time == now }
  claim (@dance is none) == (old @is_napping() or @ear.pulse() is none)

  // So long as it has a pulse, only a stalled page makes it drop a move.
  claim if @dance is some(dance) and @ear.pulse() is some(pulse) {
    if old @dance is some(earlier) and is_under_way(earlier, @ear.now) {
      if @ear.now < earlier.beat_end {
        dance == earlier
      } else {
        follows(earlier, dance, pulse, @ear)
      }
    } else {
      joins_in(dance, pulse, @ear.now)
    }
  }

  // However the tempo has changed, a move is planned to end on a beat, where the next will begin.
  claim if @dance is some(dance) and @dance != old @dance and @ear.pulse() is some(pulse) {
    dance.beats_done() + 1 < dance.move.beats() or pulse.has_beat_at(dance.beat_end)
  }

  // While it has a count, it begins a move only on a beat that it takes for a one.
  claim if newly_begun(old @dance, @dance) is some(dance) and not dance.move.is_groove() {
    @ear.bar() is none or @ear.beats_to_one(dance.started) == 0
  }

  // Only a request cuts short the pause after a move that it hasn't learned.
  claim if newly_begun(old @dance, @dance) is some(dance) and not dance.move.is_groove() {
    dance.move == old @request or is_pause_over(@beats_paused, @ear)
  }

  // That pause is measured in beats that it has danced.
  claim if @dance is not none and old @dance is some(earlier) and is_beat_over(earlier, @ear.now) {
    is_tallied(@beats_paused, old @beats_paused, earlier.move, memory)
  } else {
    @beats_paused == old @beats_paused
  }

  // Each move that it begins is counted once, and isn't one that it was bored of.
  claim if newly_begun(old @dance, @dance) is some(dance) and not dance.move.is_groove() {
    not (old @boredom).is_bored_of(dance.move) and @boredom.has_noted(dance.move, old @boredom)
  } else {
    result == :rested or @boredom == old @boredom
  }

  // A request waits for the move to end, and for a one if there's a count. It's then granted unless
  // there's a reason to refuse it.
  claim if newly_begun(old @dance, @dance) is some(dance)
      and is_under_way(old @dance, @ear.now)
      and (@ear.bar() is none or @ear.beats_to_one(dance.started) == 0) {
    @request is none
      and if old @request is some(move) and memory.tricks.has(move) {
        dance.move == move or not move.fits(dance.period) or (old @boredom).is_bored_of(move)
      }
  } else {
    @request == old @request
  }

  // No request for a kept move just vanishes: it's danced, or the bird says why not, there and
  // then.
  claim if old @request is some(move) and @request is none and memory.tricks.has(move) {
    @dance is some(dance) and answers(move, dance, result, old @boredom)
  } else {
    result is not some(:refused(_))
  }

  claim is_aimed(@spotlight, old @spotlight, @dance, @ear.now)
  claim @nap.has_gone_on(old @nap, queued.filter(sound => sound.at <= now), @ear.now, result)
  claim if result == :rested { @boredom.recent.is_empty() }

  @ear.listen(queued, now)
  if @is_napping() {
    return @keep_napping(queued.filter(sound => sound.at <= now))
  }

  refused = @keep_dancing(memory, occasion)
  aim(edit @spotlight, @dance, @ear.now)
  refused.map(reason => News.refused(reason))
}

// A page has stalled if it's 1.2 seconds late for the end of a beat.
spec fn is_under_way(dance: Dance?, now: Int) -> Bool {
  dance is some(current) and now < current.beat_end + 1200
}

spec fn is_beat_over(dance: Dance, now: Int) -> Bool {
  is_under_way(dance, now) and now >= dance.beat_end
}

spec fn is_pause_over(beats_paused: Size?, ear: Ear) -> Bool {
  beats = beats_paused else return true
  beats >= if ear.bar() is none { 4 } else { 3 }
}

// Each beat of keeping time adds to a pause, and a move that isn't learned starts a new one.
spec fn is_tallied(beats_paused: Size?, before: Size?, danced: Move, memory: Memory) -> Bool {
  if not danced.is_groove() {
    return if memory.has_learned(danced) { beats_paused is none } else { beats_paused == 0 }
  }

  if before is some(beats) {
    beats_paused is some(more) and more == beats + 1
  } else {
    beats_paused is none
  }
}

spec fn newly_begun(before: Dance?, after: Dance?) -> Dance? {
  if after != before and after?.beats_done() == 0 { after } else { none }
}

// One beat follows another with no gap. It's the same move's next, unless that move has no more.
// The count makes no difference to a real move, but keeping time always ends at a one.
spec fn follows(earlier: Dance, dance: Dance, pulse: Pulse, ear: Ear) -> Bool {
  if dance.beat_start != earlier.beat_end or not dance.keeps_time_with(pulse) { return false }
  if earlier.beats_done() + 1 == earlier.move.beats() { return begins(dance, pulse) }
  if earlier.move.is_groove() and ear.beats_to_one(earlier.beat_end) == 0 {
    return begins(dance, pulse)
  }

  dance.move == earlier.move
    and dance.beats_done() == earlier.beats_done() + 1
    and dance.started == earlier.started
    and dance.period == earlier.period
}

// The bird picks up a pulse by keeping time, from the latest beat.
spec fn joins_in(dance: Dance, pulse: Pulse, now: Int) -> Bool {
  dance.move == groove()
    and begins(dance, pulse)
    and dance.keeps_time_with(pulse)
    and pulse.has_beat_at(dance.beat_start)
    and now - pulse.period < dance.beat_start <= now
}

// This is the first beat of a move, which fits the tempo that the bird now estimates.
spec fn begins(dance: Dance, pulse: Pulse) -> Bool {
  dance.beats_done() == 0
    and dance.started == dance.beat_start
    and dance.period == pulse.period
    and dance.move.fits(pulse.period)
}

spec fn answers(request: Move, dance: Dance, news: News?, boredom: Boredom) -> Bool {
  if not request.fits(dance.period) { return news == :refused(:too_fast) }
  if boredom.is_bored_of(request) { return news == :refused(:bored) }
  dance.move == request and news is none
}

// Asks for a move to be danced next. Returns the reason, if the bird already knows that it won't.
pub fn Bird.ask_for(edit self, move: Move) -> Refusal? {
  claim (result == :too_fast) == (@ear.pulse() is some(pulse) and not move.fits(pulse.period))
  claim (result is none) == (result != :too_fast and not @boredom.is_bored_of(move))
  claim @request == if result is none { some(move) } else { old @request }

  if @ear.pulse() is some(pulse) and refusal(move, @boredom, pulse.period) is some(reason) {
    return reason
  }

  // It needs no music to know that it's bored.
  if @boredom.is_bored_of(move) { return :bored }
  @request = move
  none
}

pub fn Bird.is_napping(self) -> Bool { @nap.started is not none }

pub fn Bird.is_sleepy(self) -> Bool { @nap.is_due() }

// Returns false if the bird isn't sleepy.
pub fn Bird.lie_down(edit self) -> Bool {
  claim result == old @is_sleepy()
  claim if result { @is_napping() } else { identical(self, old self) }
  claim if result and not old @is_napping() { @nap.started == @ear.now }

  // It drops the count, and its ear is otherwise as it was.
  claim @ear.now == old @ear.now and @ear.sounds == old @ear.sounds
  claim if result {
    @ear.bar() is none
      and @ear.belief == (old @ear.belief).map(belief => Belief { ..belief, counter: Counter() })
  }

  if not @is_sleepy() { return false }
  @nap.begin(@ear.now)
  @dance = none
  @spotlight = none
  @ear.drop_count()
  true
}

// After a stall, the ear may already have forgotten some of the sounds that were just `played`.
fn Bird.keep_napping(edit self, played: [Sound]) -> News? {
  news = @nap.sleep_on(played, @ear.now)
  if news == :rested { @refresh() }
  news
}

// Any rest takes away both tiredness and boredom.
pub fn Bird.refresh(edit self) {
  @nap.clear_tiredness()
  @boredom = Boredom()
}

// Returns the move that has earned this applause. One performance earns it only once.
pub fn Bird.take_applause(edit self) -> Move? {
  claim result
    == if old @spotlight is some(lit) and not lit.is_applauded { some(lit.move) } else { none }
  claim @spotlight?.is_applauded != false
  claim @spotlight?.started == (old @spotlight)?.started

  spotlight = try @spotlight
  @spotlight = Spotlight { ..spotlight, is_applauded: true }
  if spotlight.is_applauded { none } else { spotlight.move }
}

// Returns the reason, if it has just dropped a request.
fn Bird.keep_dancing(edit self, memory: Memory, occasion: Occasion) -> Refusal? {
  proved require not @is_napping()

  // Unless it's carrying on with a move, it has begun one that fits the tempo that it now
  // estimates.
  claim if @dance is some(dance) and not carries_on(old @dance, dance) {
    @ear.pulse() is some(pulse) and dance.move.fits(pulse.period)
  }

  claim (@dance is none) == (@ear.pulse() is none)

  pulse = @ear.pulse() else {
    @dance = none
    return none
  }

  // A dance that a stalled page has left far behind isn't worth catching up on.
  if @dance is some(dance) and @ear.now - dance.beat_end < longest_period {
    if @ear.now >= dance.beat_end { return @finish_beat(dance, pulse, memory, occasion) }
  } else {
    @dance = Dance(groove(), pulse, pulse.beat_after(@ear.now) - pulse.period)
  }

  none
}

spec fn carries_on(before: Dance?, after: Dance) -> Bool {
  earlier = before else return false
  after == earlier
    or (after.move == earlier.move and after.beats_done() == earlier.beats_done() + 1)
}

fn Bird.finish_beat(
  edit self,
  dance: Dance,
  pulse: Pulse,
  memory: Memory,
  occasion: Occasion,
) -> Refusal? {
  proved require not @is_napping()

  @nap.note_beat()
  @beats_paused = if dance.move.is_groove() {
    @beats_paused.map(beats => beats + 1)
  } else if memory.has_learned(dance.move) {
    none
  } else {
    0
  }

  // Keeping time ends at a one, even if the count has changed since it began.
  beats_to_one = @ear.beats_to_one(dance.beat_end)
  @dance = if dance.move.is_groove() and beats_to_one == 0 { none } else { dance.after_beat(pulse) }
  if @dance is not none { return none }

  if beats_to_one is some(beats) and beats > 0 {
    @dance = Dance(groove(beats: beats), pulse, dance.beat_end)
    return none
  }

  // The tempo may have changed since the request, or the move may have been forgotten.
  request = if @request.take() is some(move) and memory.tricks.has(move) {
    some(move)
  } else {
    none
  }

  refused = if request is some(move) { refusal(move, @boredom, pulse.period) } else { none }
  granted = if refused is none { request } else { none }
  move = granted else @next_move(pulse.period, memory, occasion)
  if not move.is_groove() { @boredom.note(move) }
  @dance = Dance(move, pulse, dance.beat_end)
  refused
}

fn Bird.next_move(edit self, period: Period, memory: Memory, occasion: Occasion) -> Move {
  claim result.fits(period)
  claim result.is_groove() or not @boredom.is_bored_of(result)

  // It waits for no longer than the pause.
  claim choose.calls.size == if is_pause_over(@beats_paused, @ear) { 1 } else { 0 }

  if @beats_paused is some(paused) {
    match @ear.bar() {
      some(bar) => if paused < counted_pause_beats { return groove(beats: bar) }
      none => if paused < pause_beats { return groove(beats: pause_beats - paused) }
    }
  }

  choose(memory, @boredom, occasion, period, @ear.bar(), edit @rng)
}
