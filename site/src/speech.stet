// The bird is a parrot, so now and then it answers back.

pub table Remark | words: Str {
  delighted      | "Pretty bird!"
  baffled        | "What did I do?"
  wide_awake     | "Dance first!"
  woken          | "I was asleep!"
  too_fast       | "Too fast for it!"
  bored          | "Bored of that!"
  needs_music    | "Music, please!"
}

pub var remark: Remark? = none

pub action blurt(said: Remark) {
  restart if running

  @remark = said
  await sleep(1800ms)
  @remark = none
}
