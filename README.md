# Dancing With a Cockatoo

Tap rhythms for a cockatoo that finds the beat, invents moves, and develops a style from what you applaud. Every sound is synthesized in the page. It's written in Stet, whose pages are experimental, and has been tried only in Chromium.

    stet run --watch    # serves it, and prints the address
    stet test
    stet prove

## How to play

- **Drum** on the letter keys of any alphabet, or on the pads. Four even taps are enough, from 50 to 200 beats a minute, unless it still has a swing in mind: three seconds after a swing at 100, taps 400 ms apart need a fifth. The bird lets go of the pulse after 2.6 seconds of silence, or if it keeps hearing fewer than four taps in five seconds, and then it stops at once, even in mid-beat. The strip under the stage shows what the bird heard, and where it expects the next beats, with the ones marked. Beside that is each part's pace, including the wings' once it has found them.
- **Drum a count** by striking the Boom on the first beat of each bar, the one, and other drums on the rest. Boom Tak is in 2, Boom Tak Tak is in 3, and Boom Tak Dum Tak is in 4, and the stage says which. **The bird knows a bar only by its Boom,** so no accent, melody or other drum gives it a count.
- **Applaud** with Space, to keep a move. Since Space is taken, Enter presses the button that has the focus. Applause counts once for each performance. It goes to the previous move for the first 0.6 seconds of a new one, and may come up to 5 seconds late.
- **Let it nap,** once it has danced 16 beats, and the two most applauded new moves stick. A drum that's struck in the nap, or a tune that's started in it, spoils it if it's heard after the first of its six seconds, even if Nap is pressed again. A tune that was stopped by the nap, or before it, never does, however much the speaker lags. Half an hour without dancing, timed to within 10 seconds, makes them all stick, and starts a new visit. With three moves learned, it finds its wings.
- **Play a tune,** and it performs mostly from its repertoire. Move the tempo yourself, or leave that to the Sly DJ. If the tempo rises past what the body can do, a late move is stretched to land on the beat, so a four-beat move may take five. A tune waits while its tab is hidden, or the browser has suspended its audio. It stays steady however large the audio's buffer is, since small errors of the audio's clock are made up gradually, by 1% of the tempo at most.
- **Ask for a move** from its card. The bird refuses if the music is too fast for it, or if it's bored, because that has been three of its last eight moves. If it has agreed, and the music then turns out to be too fast, it says so once, as it drops the request. It says nothing if the move has been forgotten, or if another has been asked for in its place.
- **Forget a move** from its card. The page asks first, and then a notice offers Undo for 15 seconds. F8 takes the focus to the newest Undo.

The page fits screens from 320 pixels wide. A phone is best held upright, since on its side there's no room for both the bird and the pads.

On a touch screen, only Applaud and Ask work while another finger is on a pad, apart from the pads themselves. A browser may allow no sound until a finger lifts, so the first drum can come then, as can the first after a phone call. A drum waits up to a second for the audio to start, or until another is struck, and waits so again as its finger lifts. Otherwise it stays silent for good, though the bird hears it.

### Swing

From 70 to 180 beats a minute, when sounds come long, short, long, short, and the long gap is twice the short, each pair is one beat, which begins with the long gap. The Booms then count as usual.

- It takes six such beats in a row to notice a swing, with each gap right to within 36 ms, and about two more to change the bird's mind. Until then it may have another tempo. With strokes that are up to 15 ms early or late, its tempo may be 2 beats a minute out.
- A missed or stray stroke doesn't end a swing. That takes five seconds without three swung beats in a row.
- The rule goes by the gaps alone, so it holds even if the drummer meant something else, such as bars of 3 that are each split into two swung halves.
- The range has a little slack, to 69 and 187. Anything slower is no swing, so a waltz with a rest on its second beat stays in 3.
- Other uneven rhythms have no rule, and may be misheard. Straight half beats that are drummed at 100 beats a minute or slower are taken for beats, which doubles the tempo.

### Counting

- Only a Boom within a sixth of a beat of one of the bird's beats counts, even if another sound comes with it. Any other is ignored, and so are those from before it found the pulse. Two on the same beat count as one.
- Three Booms in a row that are evenly spaced, 2, 3 or 4 beats apart, give it that count, and the latest is a one. While it has a count, it takes four to give it another, or to move the one.
- It drops the count when two ones in a row have passed with no Boom on them, whatever came between. That's a sixth of a beat after the second. The Booms that it has heard still go toward a new count, so if the Boom just moves to another beat of the bar, it drops the count and then has it again by the third.
- It drops both the count and those Booms when it loses the pulse, trades it for another, or lies down. The count isn't saved.
- It counts the tunes by ear too, since their bass drum is the Boom. The Reggae and the Boogie are in 4, the Waltz in 3 and the Galop in 2.

### Dancing to the count

- Every move begins on a one, and until then the bird keeps time, for as few beats as that takes. Keeping time earns no applause, and has no part in boredom.
- After a move that it hasn't learned, it keeps time for at least three beats, and on to the next one. With no count that pause is four beats, and one in which the count is lost lasts at least four.
- A request begins on the first one at which no move is under way, even within that pause. Its light stays on until then, and that's when it's refused if it has become too fast or boring.
- It invents only moves that last whole bars. In 3 their steps last 1, 2 or 3 beats, and otherwise 1, 2 or 4. A part may take all three beats of a step for one cycle of its gesture, out and back, which the strip calls waltz time.
- Any kept move can be danced to any count, or to none, but it favors those that last whole bars. That doesn't change how often it invents.

### Undoing a Forget

- A move is forgotten, and saved so, as soon as you confirm. Each Forget has its own notice, in that tab alone, and they can be undone in any order. A notice stays longer while it's pointed at or has the focus, and goes when it's used or dismissed, or the page is reloaded. If another tab forgot the move while the question was open, only that tab has a notice. Notices that pile up can be scrolled.
- Undo brings the move back to the top of its list as it was when it was forgotten: with its name and applause, and learned or still being practiced. That's saved at once. No other move changes, and the bird takes no notice.
- If another move has taken its name meanwhile, that one keeps it, and the move that comes back takes the first that's free.
- If the move itself has been applauded meanwhile, and so is kept again, it keeps the name that it has now. The old applause is added to the new, and it's learned if it was then or is now. That way Undo renames nothing that's kept, and loses no applause.

### Names and saves

A move's usual name is worked out from its steps. If a kept move already has that, it takes the first that's free of that name with " No. 2", " No. 3" and so on, and has it until it's forgotten. An experiment goes by the name that it would be kept under. A move that was saved with no name, as in an older save, or with that of an earlier move, is named in that way as it's read, in the order in which the moves were kept.

The bird's name, moves and visits are saved in the browser. Its boredom and tiredness aren't. A version of the page from before it could count would take a move with a three-beat step for a damaged one. A browser that's killed can lose the last minute of saves, and if two tabs save within a few milliseconds, one change may be lost.

If a save is damaged, only the moves that can't be read are left out, and none is repaired. A move that repeats an earlier one counts as damaged, and so does one with a misspelled field in its steps, applause or learning. A notice says how many moves were lost, or that none was, and stays until it's dismissed. If the damage isn't within the list of moves, as when a save is cut off, the notice says that it couldn't be read, and the page opens with a new bird. Either way, the next save keeps the old text under the key "cockatoo.unread", which nothing restores, and after that the notice doesn't return. Damage that leaves a move readable, such as a changed count, goes unnoticed.

**Lost moves are counted by what's left of them.** Each move is saved with one "steps", "name", "cheers" and "is_learned", so the text that can't be read counts as many moves as it has of whichever is commonest. Something with none of them that stands between two commas counts as one move, and so does a repeat, unless it's an exact copy. Stray commas count as none. The limit is that a move that's gone without a trace isn't counted, even if the notice then says that none was lost, and the start of one move joined to the end of another counts as one. Junk that was added in a place of its own counts as a move that it replaced.

## The rules that it keeps

The proofs are about calls that return, and don't rule out a panic. Those about the whole page also assume that it runs as Stet's experimental model says. The times that "How to play" gives are only tested, and so are the 16 beats before a nap and the two moves that it teaches.

**It predicts beats only from sounds already played.** A tune's notes are queued a quarter of a second early, and earlier if the speaker lags, so there's a future to peek at.
- Proved of the whole page: each sound is queued for the bird with the time that the speaker was given, and the bird is only moved on to the time of a frame that has come.
- Proved: nothing that's queued for later makes any difference to the bird, and a sound leaves the queue just as it's played. The bird makes up no sound, and shifts none in time. Silence can make it lose the pulse, but never gives it a different one.
- Only tested: that it finds the right pulse, swung or not, that a surprise takes time to follow, and when it lets a pulse go.
- Only tested: that every note is queued, that taps and frames have the right times, and that the speaker sounds a tune steadily, with each note at the time that the bird was given. So is when a drum sounds if the audio wasn't running. The tests of both use a model of Chromium's audio.
- Nothing checks that the browser reports its lag truly, or the few lines that copy that report from it and hand it the notes. If it doesn't say which sound is being heard, a note can be half a buffer out. The bird still hears the notes that were already queued when the audio was suspended, and it hears a tap as it's made, however late the speaker is.

**It chooses moves that its body can finish at the estimated tempo.** The time that each gesture needs is given by the table in body.stet.
- Proved: it starts only moves that fit its estimate at that moment. However the tempo then changes, no cycle is rushed, and each step is filled with whole cycles. Each part takes the pace that strained it least when the move was chosen. Keeping time may stop in mid-cycle, when a count that's new brings the one sooner.
- Proved: a move that's invented for a count lasts whole bars of it. It has no step of four beats in 3, and none of three otherwise.
- Checked as it runs: each idea for a move is checked as it's chosen, and the bird just keeps time if one fails.
- Only tested: that it invents for the count that it has heard, that its ideas pass that check, that it does invent three-beat steps, that it favors kept moves of whole bars, that the least strain is the nearest to a part's own speed, that the drawing follows the pace, and the top tempo on each card.

**Every learned move lasts a whole number of beats.**
- Proved: a move has from 1 to 12 whole beats. The bird goes through them one at a time, with no gap, and just after the last it begins another move, or keeps time. Only losing the pulse, a nap, or a page that's 1.2 seconds late for a beat can cut a move short.
- Proved: each beat ends on the predicted one that's nearest to a period after its start, or if the body can't make that, as soon afterward as it can. So while the predicted pulse stays the same, a bird that's on the beat stays exactly on it.
- Proved: however the tempo has changed, a move's last beat ends on one that the bird predicted as that beat began. So if the move began on a beat of that same pulse, it lasts a whole number of them. The music itself may differ from the prediction.
- Checked as it runs, and tested: a saved move with a fraction of a beat is refused.

**While it has a count, the bird begins a move only on a beat that it then takes for a one.**
- Proved: each move begins within half a beat of what the bird takes for a one. Each spell of keeping time stops when a one comes, though another may follow.
- Proved: after a move that it hasn't learned, only a request begins before it has kept time for three beats, or for four with no count.
- Proved: finding, changing or losing a count never cuts a move short. Losing the pulse and lying down still do, and the count goes with them.
- Only tested: that its ones are the beats with the Boom, that it does begin a move on the first one that it may, and how soon it's back on the one after a change of tempo.

**The count comes only from sounds already played, and never from knowing the tune.**
- Proved: only a Boom that has been played can give it a count, or change it. The same sounds give the same count whether or not they're a tune, and whatever the bird has learned. A note reaches it as a Boom just if it's the bass drum.
- Proved, piece by piece: a Boom is counted just if it's within a sixth of a beat. Given the beats that had one, three that are evenly spaced give the count, it takes four to change it, and it's dropped once two ones have passed without one. A pulse that's found afresh has no count, and nor has a bird that has just lain down.
- Only tested: putting those pieces together. That's which beat a Boom belongs to as the pulse is nudged, when a one has passed, that a Boom is heard when another sound comes with it, and the count of each tune.

**Applause preserves, repetition bores, and rest makes things stick.**
- Proved: applause goes to the latest move that there's been time to react to, and the bird takes it once for a performance. The page saves it for no other move. It adds one to that move's count, up to 999,999, changes no other move, and teaches nothing.
- Proved: the bird never begins a move that has been three of its last eight since its boredom was cleared. It can always just keep time, which earns no applause and has no part in boredom.
- Proved: when a move ends, the bird grants a waiting request, unless that's too fast, boring or forgotten. With a count, it waits for the first one at which no move is under way. If the request has become too fast or boring, it gives that reason once, as it drops it.
- Proved: a nap rests the bird only if it runs its course, and any drum or note that reaches the bird after the first second ends it, unless it was already on its way when the nap began. Such a sound never ends it. A nap teaches the most applauded of the moves being practiced, and a full rest teaches every kept move. Each reports just the moves that it taught, and adds no applause.
- Proved: of the changes that the memory allows, only forgetting loses a move or its applause. That leaves the other moves alone, and the page asks first.
- Only tested: that the page speaks a refusal, saves earned applause exactly once, stops the tune for a nap, teaches moves only after a whole nap or a rest, and forgets the move that it asked about.
- Only tested: which move wins a tie, the pull of applause on new inventions, and that a tune gets more of the repertoire than drums do. So are noticing a rest, saving, and that the page never replaces the whole memory, unless the save is damaged.
- Only tested: that applause on the page clears neither boredom nor tiredness, and that a waiting request outlasts a nap.

**Undo brings back only a move that was forgotten, and only once. It never changes or loses another move.**
- Proved: forgetting hands over the move just as it was kept, and nothing if it wasn't. The page undoes only after a notice's button has been pressed.
- Checked by the compiler: each Undo needs a Forget of its own.
- Proved: Undo makes that move the newest, and leaves every other just as it is, in the same order. The move is just as it was, unless it has been kept again or its name has been taken. Even then it has the applause of both times and no more, up to 999,999, and is learned just if it was then or is now.
- Only tested: that one Undo changes the save just once, so that the applause isn't doubled. So are the notice and how long it stays, that a move whose name was taken gets the first free one, that the bird takes no notice, and that Undo changes the newest save, which other tabs then see.

**A move that can be read is never lost because another one is damaged.**
- Proved: every move that was read from the save is kept, with its applause and whether it's learned. Of two entries for one move, that's the first.
- Only tested: taking the save apart and reading each move, their order, the count of those lost, the notice, and keeping the old text aside. A save that's no longer JSON is taken apart by how the page spells it, so that doesn't work if it has also been laid out anew.

**No two kept moves have the same name, and a kept move's name never changes.**
- Proved: no two kept moves share a name, whatever the save says. No change to the memory renames a move that's still kept, and an experiment is kept under the name that it had just before. A move that was read from a save keeps its saved name, unless the save gives that to another move too.
- Only tested: that a new name is the first free one, the order in which an older save is named, and that names are written to the save.

What the page shows is only tested, and whether it fits is measured in one set of fonts. The sounds are tested for level and pitch, but nobody has judged them by ear.

## The code

It's all in site/src.

| | |
|-|-|
| rules/ | The bird's ear, swing, count, body, memory and choices, and the reading of a save, with the claims. It has no vars or views. Start at bird.stet. |
| music/ | The synthesizer, the scores, the band, the speaker, and the air that carries each note to the bird |
| picture/ | Poses, the cockatoo and the scenery |
| views/ | The panels and controls |
| The top | The page's state. perch.stet has the frame loop, and app.stet the claims about the whole page. |

In the code, keeping time is a `groove`, and a kept move is a `Trick`.

It uses Stet's look, icons, dialog, toasts, tooltips and shortcuts. It leaves out data_table and sortable, since the moves are picture cards with no columns to compare or order to set, and tabs, since it helps to see both lists as a move passes from one to the other. It also leaves out the shortcuts' help sheet, which would list 26 drum keys.
