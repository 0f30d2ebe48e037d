# Dancing With a Cockatoo

Tap rhythms for a cockatoo that finds the beat, invents moves, and develops a style from what you applaud. Every sound is synthesized in the page. It's written in Stet, whose pages are experimental, and has been tried only in Chromium.

    stet run --watch    # serves it, and prints the address
    stet test
    stet prove

## How to play

- **Drum** on any letter keys, or on the pads. Four even taps are enough, from 50 to 200 beats a minute. The strip under the stage shows what the bird heard, and where it expects the next beats.
- **Applaud** with Space, to keep a move. Since Space is taken, Enter presses the button that has the focus. Applause counts once for each performance. It goes to the previous move for the first 0.6 seconds of a new one, and may come up to 5 seconds late.
- **Let it nap,** once it has danced 16 beats, and the two most applauded new moves stick. A drum spoils the nap. Half an hour without dancing makes them all stick, and starts a new visit. With three moves learned, it finds its wings.
- **Play a tune,** and it performs mostly from its repertoire. Move the tempo yourself, or leave that to the Sly DJ. A tune waits while its tab is hidden.
- **Ask for a move** from its card. The bird refuses if the music is too fast for it, or if it's bored, because that has been three of its last eight moves.

The bird's name, moves and visits are saved in the browser. Its boredom and tiredness aren't.

## The rules that it keeps

The proofs are about calls that return, and don't rule out a panic.

**It predicts beats only from sounds already played.** A tune's notes are queued a quarter of a second early, so there's a future to peek at.
- Proved: nothing that's queued for later makes any difference to the bird, and silence can take its idea of the pulse away but never alter it.
- Only tested: that it finds the right pulse, that a surprise takes time to follow, and that the page gives each sound the right time.

**It chooses moves that its body can finish at the estimated tempo.**
- Proved: it starts only moves that fit its estimate at that moment. However the tempo then changes, it never plans a beat too short for the swings that it's making. Of the paces that are possible for a gesture, it picks the one nearest to that part's own speed.
- Each idea for a move is checked as it's chosen, and the bird just keeps time if one fails.
- Only tested: that its ideas pass that check, that the drawing follows the plan, and the top tempo on each card.

**Every learned move lasts a whole number of beats.**
- Proved: a move has from 1 to 12 whole beats, and a dance goes through them one at a time, with no gap, and runs out just after the last. Losing the pulse, a nap or a stalled page can cut a dance short.
- Only tested: that a saved move with a fraction of a beat is refused.

**Applause preserves, repetition bores, and rest makes things stick.**
- Proved: an applauded move is kept, but isn't learned by applause alone. Neither applause nor rest loses a move or its applause. A full rest teaches every kept move. Forgetting a move leaves the others alone, and the page asks first. The bird never picks a move that it's bored of, though it can always just keep time.
- Only tested: which move gets the applause, which two a nap picks, the counting of repeats, the pull of applause on new inventions, and saving.

What the page shows is only tested. The sounds are tested for level and pitch, but nobody has judged them by ear.

## The code

It's all in site/src.

| | |
|-|-|
| rules/ | The bird's ear, body, memory and choices, with the claims. It has no vars or views. Start at bird.stet. |
| music/ | The synthesizer, the scores, the band and the speaker |
| picture/ | Poses, the cockatoo and the scenery |
| views/ | The panels and controls |
| The top | The page's state. perch.stet has the frame loop. |

It uses Stet's look, icons, dialog, toasts, tooltips and shortcuts. It leaves out data_table and sortable, since the moves are picture cards with no columns to compare or order to set, and tabs, since it helps to see both lists as a move passes from one to the other. It also leaves out the shortcuts' help sheet, which would list 26 drum keys.
