// The bird from moment to moment: it listens, chooses and dances. This puts its parts together.
import random { Rng }
import ./beat_finder { Sound }
import ./choice { Boredom, Occasion, Refusal, choose, refusal }
import ./counter { Counter }
import ./dance { Dance }
import ./ear { Belief, Ear }
import ./flow { has_flowed, is_in_time, move_begun, move_danced }
import ./memory { Memory }
import ./moves { Move, groove }
import ./nap { Nap }
import ./news { News }
import ./pause { Pause }
import ./pulse { Period, Pulse }
import ./request { answer, is_answered, is_its_turn }
import ./spotlight { Spotlight, aim, is_aimed }

pub type Bird {
  pub readonly ear: Ear = Ear(),
  pub readonly dance: Dance? = none,
  pub readonly boredom: Boredom = Boredom(),
  pub readonly spotlight: Spotlight? = none,
  pub readonly request: Move? = none,
  pause: Pause = Pause(),
  nap: Nap = Nap(),
  rng: Rng,
}
  // It neither dances nor takes applause in its sleep.
  claim @nap.started is none or (@dance is none and @spotlight is none)
  // A request or applause can't interrupt a dance, and only `advance` tells the ear anything.
  claim every pub method except [advance, lie_down] { @dance == old @dance }
  claim every method except [advance, lie_down] { @ear == old @ear }
  // Nor can either of them cure boredom, or a request move the spotlight.
  claim every pub method except [advance, refresh] { @boredom == old @boredom }
  claim every pub method except [advance, lie_down, take_applause] { @spotlight == old @spotlight }
  claim every pub method except [advance] { @pause == old @pause }

pub fn Bird.new(seed: Int) -> Bird { Bird { rng: random.new(seed) } }

// Moves on to `now`. The bird isn't told which tune is playing, or its tempo.
pub fn Bird.advance(
  edit self,
  queued: [Sound],
  now: Int,
  memory: Memory,
  occasion: Occasion,
) -> ignorable News? {
  claim before Ear.listen(_, offered, time) { offered == queued and time == now }
  claim (@dance is none) == (old @is_napping() or @ear.pulse() is none)

  // Each part moves on by its own rule, whose spec function is beside that part's code.
  claim has_flowed(@dance, old @dance, @ear) and is_in_time(@dance, old @dance, @ear)
  claim @pause.has_noted(move_danced(@dance, old @dance, @ear.now), old @pause, memory)
  claim @boredom.has_kept_up(move_begun(@dance, old @dance), old @boredom, result == :rested)
  claim is_aimed(@spotlight, old @spotlight, @dance, @ear.now)
  claim @nap.has_gone_on(old @nap, queued.filter(sound => sound.at <= now), @ear.now, result)

  // A request stays until its turn, and nothing else cuts a pause short.
  claim if is_its_turn(@dance, old @dance, @ear) {
    @request is none and is_answered(old @request, @dance, result, memory, old @boredom)
  } else {
    @request == old @request and result is not some(:refused(_))
  }

  claim if move_begun(@dance, old @dance) is some(move) {
    move == old @request or @pause.is_over(@ear.bar())
  }

  @ear.listen(queued, now)
  if @is_napping() {
    return @keep_napping(queued.filter(sound => sound.at <= now))
  }

  refused = @keep_dancing(memory, occasion)
  aim(edit @spotlight, @dance, @ear.now)
  refused.map(reason => News.refused(reason))
}

// Returns the reason, if it has just dropped a request.
fn Bird.keep_dancing(edit self, memory: Memory, occasion: Occasion) -> Refusal? {
  proved require not @is_napping()
  claim (@dance is none) == (@ear.pulse() is none)

  pulse = @ear.pulse() else {
    @dance = none
    return none
  }

  if @dance is some(dance) and not flow.is_left_behind(dance, @ear.now) {
    if @ear.now >= dance.beat_end { return @finish_beat(dance, pulse, memory, occasion) }
  } else {
    @dance = flow.join_in(pulse, @ear.now)
  }

  none
}

fn Bird.finish_beat(
  edit self,
  dance: Dance,
  pulse: Pulse,
  memory: Memory,
  occasion: Occasion,
) -> Refusal? {
  proved require not @is_napping()

  @nap.note_beat()
  @pause.note_beat(dance.move, memory)
  @dance = flow.next_beat(dance, pulse, @ear)
  if @dance is none { @begin_move(dance.beat_end, pulse, memory, occasion) } else { none }
}

// Begins the move that was asked for, or else one of the bird's own choosing.
fn Bird.begin_move(
  edit self,
  start: Int,
  pulse: Pulse,
  memory: Memory,
  occasion: Occasion,
) -> Refusal? {
  proved require not @is_napping()

  reply = answer(@request.take(), memory, @boredom, pulse.period)
  move = if reply is :granted(asked) { asked } else { @own_move(pulse.period, memory, occasion) }
  if not move.is_groove() { @boredom.note(move) }
  @dance = Dance(move, pulse, start)
  if reply is :refused(reason) { reason } else { none }
}

fn Bird.own_move(edit self, period: Period, memory: Memory, occasion: Occasion) -> Move {
  claim result.fits(period)
  claim result.is_groove() or not @boredom.is_bored_of(result)

  // It waits for no longer than the pause.
  claim choose.calls.size == if @pause.is_over(@ear.bar()) { 1 } else { 0 }

  if @pause.beats_left(@ear.bar()) is some(beats) { return groove(beats: beats) }
  choose(memory, @boredom, occasion, period, @ear.bar(), edit @rng)
}

// Asks for a move to be danced next. Returns the reason, if the bird already knows that it won't.
pub fn Bird.ask_for(edit self, move: Move) -> Refusal? {
  claim (result == :too_fast) == (@ear.pulse() is some(pulse) and not move.fits(pulse.period))
  claim (result is none) == (result != :too_fast and not @boredom.is_bored_of(move))
  claim @request == if result is none { some(move) } else { old @request }

  reason = refusal(move, @boredom, @ear.pulse()?.period)
  if reason is none { @request = move }
  reason
}

pub fn Bird.is_napping(self) -> Bool { @nap.started is not none }

pub fn Bird.is_sleepy(self) -> Bool { @nap.is_due() }

// Returns false if the bird isn't sleepy.
pub fn Bird.lie_down(edit self) -> Bool {
  claim result == old @is_sleepy()
  claim if result { @is_napping() } else { identical(self, old self) }
  claim if result and not old @is_napping() { @nap.started == @ear.now }

  // It drops the count, and its ear is otherwise as it was.
  claim @ear.now == old @ear.now and @ear.sounds == old @ear.sounds
  claim if result {
    @ear.bar() is none
      and @ear.belief == (old @ear.belief).map(belief => Belief { ..belief, counter: Counter() })
  }

  if not @is_sleepy() { return false }
  @nap.begin(@ear.now)
  @dance = none
  @spotlight = none
  @ear.drop_count()
  true
}

// After a stall, the ear may already have forgotten some of the sounds that were just `played`.
fn Bird.keep_napping(edit self, played: [Sound]) -> News? {
  news = @nap.sleep_on(played, @ear.now)
  if news == :rested { @refresh() }
  news
}

// Any rest takes away both tiredness and boredom.
pub fn Bird.refresh(edit self) {
  @nap.clear_tiredness()
  @boredom = Boredom()
}

// Returns the move that has earned this applause. One performance earns it only once.
pub fn Bird.take_applause(edit self) -> Move? {
  claim result
    == if old @spotlight is some(lit) and not lit.is_applauded { some(lit.move) } else { none }
  claim @spotlight?.is_applauded != false
  claim @spotlight?.started == (old @spotlight)?.started

  spotlight = try @spotlight
  @spotlight = Spotlight { ..spotlight, is_applauded: true }
  if spotlight.is_applauded { none } else { spotlight.move }
}
