# Dancing With a Cockatoo

This is a web page on which you raise a dancing cockatoo. You tap rhythms, and the bird finds the beat, invents moves, and learns the ones that you applaud. After a few visits it has a style of its own, and a repertoire to perform over the jukebox's tunes. Every sound is synthesized in the page.

## Your first visit

With Stet installed, run this in the project's folder, and open the address that it prints:

    stet run --watch

Your bird is called Biscuit until you rename it. It invents its moves at random, so yours will have another name than the one below.

1. **Press F twice a second, and keep going.** The stage says "listening…". At the fourth tap it says "120 bpm", or whatever your tempo is, and "Keeping time".
2. **Drum on.** Four beats later the stage says "Trying something new", and soon it asks "Like the Dizzy Karate Bow? Applaud to keep it."
3. **Press Space to applaud.** The bird says "Pretty bird!", and the move gets a card under Practicing.
4. **Drum on until Nap says "ready for one".** That takes about twenty taps in all.
5. **Stop drumming, and click Nap.** The stage says "Shh! Biscuit is dreaming it over, and a drum would spoil it."
6. **Wait six seconds.** A notice says "Biscuit learned the Dizzy Karate Bow!", and the card moves to Repertoire.

Next, play a tune from the jukebox and move its tempo, or ask for your move from its card. You can also drum D J J, over and over, and the bird will count in 3.

## What's proved and what's only tested

`stet prove` checks the proofs, which cover every input. `stet test` runs the tests, which include the visit above.

| Subject | Proved | Only tested |
|-|-|-|
| The beat | It goes only by sounds already played. | It finds the right beat. |
| The count | With a count, moves begin only on a bar's first beat. | It hears which beat that is. |
| Dancing | Each move fits its estimate of the tempo, and lasts whole beats. | It favors what you've applauded. |
| Requests | In its turn, a kept move is danced, or refused for a reason. | The page speaks that reason. |
| Applause | It's taken once for a performance. | It's saved exactly once. |
| Rest | A nap rests the bird only if it runs its course. | Only naps and rests teach moves. |
| Forgetting | The page asks first, and no other move changes. | One Undo changes the save once. |
| Names | No two kept moves share one, and none changes. | A new name is the first free one. |
| Saves | Every move that's read is kept. | Intact moves are read, and lost ones counted. |
| The page | The bird and the speaker get each sound with the same time. | It looks right, fits the screen, and plays steadily. |

The proofs are about calls that return, and don't rule out a panic. Those about the whole page also assume that it runs as Stet's model says. Stet's pages are experimental, and this one has been tried only in Chromium.

## The exact rules

A rule is only tested unless it's marked otherwise.

### Finding the beat

- The letter keys of any alphabet are drums, as the pads are.
- Four even taps give the bird a pulse, from 50 to 200 beats a minute, unless it still has a swing in mind. Three seconds after a swing at 100, taps 400 ms apart need a fifth.
- A surprise takes time to follow.
- The bird lets go of the pulse after 2.6 seconds of silence, or if it keeps hearing fewer than four taps in five seconds. It then stops at once, even in mid-beat.
- **Proved:** no note that's queued for later makes any difference to the bird. It's only moved on to the time of a frame that has come, and a sound leaves the queue just as it's played.
- **Proved:** it makes up no sound, and shifts none in time. Silence can make it lose the pulse, but never gives it a different one.

### Swing

A swing goes long, short, long, short, with the long gap twice the short.

- From 70 to 180 beats a minute, each pair is one beat, which begins with the long gap, and the Booms count as usual. The range has slack to 69 and 187. Anything slower is no swing, so a waltz with a rest on its second beat stays in 3.
- It takes six such beats in a row to notice a swing, with each gap right to within 36 ms, and about two more to change the bird's mind. Until then it may have another tempo.
- A missed or stray stroke doesn't end a swing. That takes five seconds without three swung beats in a row.
- **Limit:** with strokes up to 15 ms early or late, the tempo may be 2 beats a minute out.
- **Limit:** the rule goes by the gaps alone, even if you meant something else, such as bars of 3 that are each split into two swung halves.
- **Limit:** other uneven rhythms may be misheard. Straight half beats at 100 beats a minute or slower are taken for beats, which doubles the tempo.

### Counting

The count is the number of beats in a bar, and the one is the first of them. Strike the Boom on the one, and other drums on the rest. Boom Tak is in 2, Boom Tak Tak is in 3, and Boom Tak Dum Tak is in 4.

- **Proved:** only a Boom that has been played can give the bird a count, or change it, and no accent, melody or other drum. A tune's Boom is its bass drum. The same sounds give the same count whether or not they're a tune, and whatever the bird has learned.
- **Proved:** a Boom counts just if it's within a sixth of a beat of one of the bird's beats, and two on the same beat count as one.
- **Proved:** three Booms in a row that are evenly spaced, 2, 3 or 4 beats apart, give it that count, and the latest is a one. While it has a count, it takes four to give it another, or to move the one.
- **Proved:** it drops the count when two ones in a row have passed with no Boom on them, whatever came between, but keeps the Booms that it has heard. It drops those too when it loses the pulse, trades it for another, or lies down.
- Putting those pieces together is only tested. That covers which beat a Boom belongs to as the pulse is nudged, that a one has passed a sixth of a beat after it, and that a Boom is heard when another sound comes with it. Booms from before the bird found the pulse are ignored. If the Boom just moves to another beat of the bar, the bird drops the count, and has it again by the third.
- The stage shows the count. The Reggae and the Boogie are in 4, the Waltz in 3 and the Galop in 2.

### Dancing

A move is a few steps, in which each part of the body repeats a gesture. A cycle is one gesture, out and back, and the table in body.stet gives the time that each needs. Between moves the bird keeps time, which it can always do.

- **Proved:** it starts only moves that fit the tempo that it then estimates. Each part takes the pace that then strains it least, and fills each step with whole cycles. No cycle is rushed, however the tempo changes.
- **Proved:** a move has from 1 to 12 whole beats. The bird goes through them with no gap, and just after the last it begins another move, or keeps time. Only losing the pulse, a nap, or a page that's 1.2 seconds late for a beat can cut a move short. No change of count does.
- **Proved:** each beat ends on the predicted one that's nearest to a period after its start, or as soon afterward as the body can. A move's last beat is stretched to end on one that was predicted as that beat began. So while the predicted pulse stays the same, a bird that's on the beat stays exactly on it, and its moves last whole beats of that pulse. If the tempo rises, a four-beat move may take five, and the music itself may differ from the prediction.
- **Proved:** with a count, each move begins within half a beat of what the bird takes for a one. Each spell of keeping time stops when a one comes, even in mid-cycle, though another may follow.
- **Proved:** after a move that it hasn't learned, it pauses. Only a request begins before it has kept time for three beats, or for four if it then has no count.
- It begins a move as soon as it may, and is soon back on the one after a change of tempo.
- **Proved:** a move that's invented for a count lasts whole bars of it. Its steps last 1, 2 or 3 beats in 3, and otherwise 1, 2 or 4.
- **Checked as it runs:** if an idea for a move is too fast or boring, the bird just keeps time.
- Its ideas do pass that check, and are for the count that it has heard. It does invent three-beat steps, and a part may take all three for one cycle, which is called waltz time. The least strain is at the pace that's nearest to a part's own speed.
- Applause pulls on its new inventions. To a tune it performs mostly from its repertoire, and more so than to drums.
- Any kept move can be danced to any count, or to none, but the bird favors those that last whole bars. That doesn't change how often it invents.

### Boredom and requests

- **Proved:** the bird never begins a move that has been three of its last eight since its boredom was cleared. Keeping time has no part in boredom.
- **Proved:** when you ask for a move, the bird refuses if the music is too fast for it, or if it's bored of it. A request that's waiting is replaced just if the bird agrees.
- **Proved:** a request's turn comes when a move or a spell of keeping time ends, or with a count on the first one at which no move is under way, even within a pause. If it has become too fast or boring by then, the bird gives that reason once, as it drops it. Otherwise it's danced, unless the move has been forgotten.
- A request's light stays on until its turn, even through a nap. The page speaks each refusal, but says nothing of a request that was replaced, or whose move was forgotten.

### Applause and rest

Applause keeps a move, which the bird then practices until rest teaches it.

- **Proved:** the bird takes applause once for a performance, and never for keeping time. It goes to the previous move for the first 0.6 seconds of a new one, and may come up to 5 seconds late. The page saves it for no other move.
- **Proved:** applause adds one to its move's tally, up to 999,999, changes no other move, and teaches nothing.
- Earned applause is saved exactly once, and cures neither boredom nor tiredness.
- The bird will nap once it has danced 16 beats. A nap stops the tune. Pressing Nap again doesn't restart the nap, or keep a new tune's notes from spoiling it.
- **Proved:** a nap rests the bird only if it lasts its six seconds. Any drum or note that reaches the bird after the first second spoils it, unless that was already on its way when the nap began.
- A tune that was stopped by the nap, or before it, never spoils it, however much the speaker lags.
- **Proved:** a nap teaches the most applauded of the moves being practiced, and a full rest teaches them all. Each reports just the moves that it taught, and adds no applause.
- A nap teaches two moves at most. Which of them wins a tie is only tested. A full rest is half an hour without dancing, timed to within 10 seconds, and starts a new visit. Nothing else teaches a move.
- With three moves learned, the bird finds its wings.

### Forgetting and Undo

- **Proved:** of the changes that the memory allows, only forgetting loses a move or its applause. That leaves the other moves alone, and the page asks first.
- The move that it asked about is forgotten, and saved so, as soon as you confirm. The page never replaces the whole memory, unless the save is damaged.
- Each Forget has its own notice, in that tab alone, which offers Undo for 15 seconds. If another tab forgot the move while the question was open, only that tab has one. Forgets can be undone in any order, and notices that pile up can be scrolled.
- A notice stays longer while it's pointed at or has the focus, and goes when it's used or dismissed, or the page is reloaded.
- **Proved:** Undo brings back only a move that was kept and then forgotten, and only after a notice's button has been pressed. The compiler checks that each Undo has a Forget of its own.
- **Proved:** the move comes back as the newest, and every other stays just as it is, in the same order. It has the name, applause and learning that it had, unless its name has been taken, or it has been applauded and so kept again. Then it has the applause of both times and no more, up to 999,999, and is learned just if it was then or is now.
- Undo changes the newest save at once, and just once, and other tabs see that. The card returns to the top of its list, and the bird takes no notice.

### Names

- **Proved:** no two kept moves share a name, whatever the save says. No change to the memory renames a move that's still kept, not even Undo. An experiment goes by the name that it would be kept under.
- **Proved:** a move that's read from a save keeps its saved name, unless the save gives that to another move too.
- A move's usual name is worked out from its steps. If a kept move has that already, it takes the first that's free of that name with " No. 2", " No. 3" and so on.
- A move whose name was taken before its Undo is named anew in that way. So is one that was saved with no name, as in an older save, or with that of an earlier move. Those are named as they're read, in the order in which they were kept.

### Saves

- The bird's name, its visits, and its moves with their names are saved in the browser. Its count, boredom and tiredness aren't.
- If a save is damaged, only the moves that can't be read are left out, none is repaired, and the others keep their order. A move counts as damaged if it repeats an earlier one, has a fraction of a beat, or has a misspelled field in its steps, applause or learning. That's checked each time that a save is read.
- **Proved:** every move that was read is kept, with its applause and whether it's learned. Of two entries for one move, that's the first.
- A notice says how many moves were lost, or that none was, and stays until it's dismissed. If the damage isn't within the list of moves, as when a save is cut off, it says that the save couldn't be read, and the page opens with a new bird.
- Either way, the next save keeps the old text under the key "cockatoo.unread", which nothing restores, and the notice doesn't return.
- Each move is saved with one "steps", "name", "cheers" and "is_learned", so the text that can't be read counts as many lost moves as it has of whichever is commonest. Something with none of them that stands between two commas counts as one, and so does a repeat, unless it's an exact copy. Stray commas count as none.
- **Limit:** a move that's gone without a trace isn't counted, even if the notice then says that none was lost. The start of one move joined to the end of another counts as one, and so does junk that was added in a place of its own.
- **Limit:** damage that leaves a move readable, such as a changed number, goes unnoticed. A save that's no longer JSON is taken apart by how the page spells it, which doesn't work if it has also been laid out anew.
- **Limit:** a browser that's killed can lose the last minute of saves, and if two tabs save within a few milliseconds, one change may be lost. A version of the page from before it could count would take a move with a three-beat step for a damaged one.

### The page and its sound

- The strip under the stage shows what the bird heard, and where it expects the next beats, with the ones marked. Beside that is each part's pace, which the drawing follows, including the wings' once it has found them. A card gives its move's top tempo.
- Since Space applauds, Enter presses the button that has the focus. F8 takes the focus to the newest Undo.
- The page fits screens from 320 pixels wide, as measured in one set of fonts.
- A tune starts at its own tempo, which you or the Sly DJ can move while it plays. It waits while its tab is hidden, or the browser has suspended its audio.
- **Proved:** each sound is queued for the bird with the time that the speaker got.
- Every note is queued, a quarter of a second early, or earlier if the speaker lags, and taps and frames have the right times. The speaker sounds each note at the time that the bird has, and stays steady however large its buffer is. Small errors of the audio's clock are made up gradually, by 1% of the tempo at most.
- A browser may allow no sound until a finger lifts, so the first drum can come then, as can the first after a phone call. A drum waits up to a second for the audio to start, or until another is struck, and waits so again as its finger lifts. Otherwise it stays silent for good, though the bird hears it.
- **Limit:** a phone is best held upright, since on its side there's no room for both the bird and the pads. While a finger is on a pad, another can press only the pads, Applaud and Ask.
- **Limit:** the drawing jumps into and out of a shuffle.
- **Limit:** the bird still hears the notes that were already queued when the audio was suspended, and it hears a tap as it's made, however late the speaker is. If the browser doesn't say which sound is being heard, a note can be half a buffer out.
- **Limit:** the tests of when notes sound use a model of Chromium's audio. Nothing checks that the browser reports its lag truly, or the few lines that copy that report and hand it the notes. The sounds are tested for level and pitch, but nobody has judged them by ear.

## The code

It's all in site/src. The code calls keeping time a `groove`, and a kept move a `Trick`, whose applause is its `cheers`.

| Folder | What's there |
|-|-|
| rules/ | These are the rules and their claims, with no vars or views. Start at bird.stet, which puts together the ear, the flow of beats, the pause, requests, the spotlight and the nap. memory.stet has what's saved, and salvage.stet reads it back. |
| music/ | The band plays the scores, and the air carries each note to the bird. A note is also given to the `Speaker` port, whose real provider passes it to the `AudioDevice` port. |
| picture/ | This draws the poses, the cockatoo and the scenery. |
| views/ | These are the panels and controls. |
| The top | This has the page's state. perch.stet has the frame loop, and app.stet the claims about the whole page. |

The page tests share visitor.tests, and those of whether things fit are in layout.tests. Keep a spec function or a slow model apart from the code that it checks, however alike they look.

The page uses Stet's look, icons, dialog, toasts, tooltips and shortcuts. It leaves out data_table and sortable, since the moves are picture cards with no columns to compare or order to set, and tabs, since it helps to see both lists as a move passes from one to the other. It also leaves out the shortcuts' help sheet, which would list 26 drum keys.
