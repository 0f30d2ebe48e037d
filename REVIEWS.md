# Reviews

The five bugs below were fixed on 2027-01-08, and the owner chose to leave what each question asks about as it is.

## 2027-01-08, second review, at b81874b

This looked where the review below didn't: at the sound that comes out, swung rhythms, and a killed browser. Three bugs were found, of which the third is slight. None loses data. The code hasn't changed since that review, so its two bugs still stand.

### Bugs, worst first

**1. A swung rhythm gives the wrong tempo and no count, however long it's played.**
- Input: drum Boom Tak Dum Tak (D J F J) every 600 ms, and add a Tik (K) 400 ms after each beat. That's an ordinary shuffle at 100 beats a minute.
- Right answer: "100 bpm in 4", as it is without the Tiks, or at least a pulse that has each of the drummer's beats in it. SPEC.md says that the bird "finds the beat", and README.md that a Boom on the one, and other drums on the rest, give a count.
- What it did: in the built page it said "150 bpm", "probably…", with no count, to the end of all eight bars. So every Tak falls halfway between two of its beats. With exact timing, every tempo from 70 to 125 in steps of 5 is taken as half as fast again, even on one key. From 130 up the tempo is right, but there was no count at 7 of 15 tempos. This gives `(some(150), none)`:

      stet eval site/src/rules/ear.stet <<'END'
      var ear = Ear(); for beat in 0..32 { at = 600 * beat; ear.listen([Sound { at, weight: 10, is_boom: beat % 4 == 0 }, Sound { at: at + 400, weight: 8 }], at + 400) }; (ear.pulse()?.beats_a_minute(), ear.bar())
      END

**2. The tunes stumble if the audio device has a large buffer.**
- Input: start Chromium with `--audio-buffer-size=4096`, which is 85 ms, and play the Billabong Boogie for 30 seconds without touching the tempo.
- Right answer: a half beat every 259 ms. README.md says that "the speaker sounds a tune's note at the time that the bird was given", and a tune is there to be a steady beat.
- What it did: in a recording of the browser's output, the half beats were from 179 to 335 ms apart, and 20 of 106 were over 25 ms out. One run went 324, 193, 334, 179, 335. The stage said "116 bpm in 4" and "got it!", so the bird was dancing to an even tune that nobody heard.
- With 2048 they were from 221 to 297 ms apart, and with 512 or 1024 they were even. No real device was tried, so it isn't known how many have such a buffer. To record with no sound card, add `--alsa-output-device=file:FILE=PIPE,FORMAT=raw`, and read that named pipe at 192,000 bytes a second.

**3. On a touch screen the first drum is silent, and then sounds along with the second.**
- Input: Chromium as a phone, with touch. Open the page, tap Boom, wait three seconds, and tap Tak.
- Right answer: the Boom sounds by the time that the finger lifts, which is when a browser first allows it. It shouldn't sound seconds later, on top of another drum. By mouse or key the first drum does sound.
- What it did: the audio stayed suspended for all three seconds, though the bird had heard the Boom and said "listening…". Both drums then began together, at the second tap. The audio was running from then on.

### For the owner to decide

- **Is it all right that a killed browser loses moves?** README.md names this. After 20 seconds of applauding, a kill one second later lost three of four new moves, and a kill ten seconds later lost two of three. There was no notice.
- **Should straight half beats keep the count?** With a Tik halfway between the beats of Boom Tak Dum Tak, every tempo from 50 to 100 is taken as double, and there's no count. From 105 up both are right.
- **Should a phone on its side show the bird and the pads together?** At 844 × 340, with the pads in full view, the bird's head, its tempo and the move's name are off the screen.
- **Should the bird jump into and out of a shuffle?** It crosses half its own width in about 50 ms at each end, though a shuffle is meant to need 800 ms.

### What else was tried, and held

- **The ear:** 252 slow and fast drags of the tempo, over all four tunes. About 4,000 jumps and glides of a drummer's tempo, from 50 to 200, with three patterns. Each ended with the right pulse and count. So did drumming along with a tune, up to 100 ms late.
- **The sound:** in recordings, neither the drums nor any tune clipped. With a tune, three drums and applause all at once, 2 samples in 656,000 did. Nobody has listened to it.
- **Seven minutes of the Sly DJ,** with a reported lag of 0.4 seconds, and half of it on a slowed processor. The bird had the tempo and count at all 24 looks, all 12 naps ran their course, and memory leveled off.
- **Keys:** drumming and applause after using the slider, the guide, Forget, Undo and the name. Held keys, and a name with an input method, an emoji and markup. Shift with Space presses the focused button, and doesn't applaud.
- **Saves:** with storage full or blocked, the page plays on. When it's full, a notice says that it can't save, though at 1280 × 800 that lies over Applaud and Nap. Going Back to the page shows what another tab changed meanwhile.
- **The repertoire:** with three moves or more that fit the tempo, over 80% of the moves in a tune came from it. With two that's 60%, and with one it's a third, since the bird gets bored.
- Not tried: a real phone or speaker, a screen reader, and any browser but Chromium. What's called proved wasn't checked again.

## 2027-01-08, at d141e8f

Two bugs were found, of which the second is slight.

### Bugs, worst first

**1. On a narrow phone the page is wider than the screen, and Undo can be out of sight.**
- Input: Chromium as a phone, with touch, at 320 × 568, and three kept moves. Scroll to the end, then back up about 100 pixels. Forget the top move, and confirm.
- Right answer: the page fits, and the notice and its Undo are on the screen. The ticket says that Undo "must work by touch" and "be legible on a phone", and the project's own test of the notices uses this size.
- What it did: the page is 354 pixels wide, so the Sly DJ, two of the tunes and the tempo are cut off on the right. The notice ran from 549 to 613 pixels down a screen of 568, and Undo from 561 to 601. So only the top of "Biscuit forgot the" could be read, and the word "Undo" didn't show. Someone who doesn't think to scroll within 15 seconds loses the move. Without the scroll back up, Undo shows, but the notice's × is cut off.
- The page is also too wide at 344 pixels. It fits at 360, and at 320 with a mouse. No real phone was tried, and the widths may differ with its fonts. This gives `true`, and should give `false`:

      stet eval site/src/app.stet <<'END'
      tab = open_blank_tab(); tab.add_touch_screen(); tab.resize(320, 568); tab.visit("/"); tab.overflows_horizontally(css("html"))
      END

**2. The notice miscounts the lost moves if a save is damaged where two moves meet.**
- Input: a save of three moves, with the `],[` between the first two deleted.
- Right answer: both are kept, or the notice says that 2 were lost. README.md says "A notice says how many moves were lost".
- What it did: only the third move was kept, and the notice said "1 move was lost". With a second comma there instead, all three were kept, and it still said "1 move was lost".

### For the owner to decide

README.md names each of these, and each was seen.
- **Should a little damage outside the moves lose the whole bird?** With only the save's last `}` missing, or a bad `last_danced`, the page opens with a new bird, though every move is intact. It says so, and keeps the old text, but nothing restores that.
- **Should Undo give back the old name of a move that was applauded meanwhile?** Forget the "Velvet Thunder Sunburst No. 2" as it's being danced, with its twin already gone, then applaud and Undo. It comes back as the "Velvet Thunder Sunburst", and the ticket asks for "the same name".
- **Should Undo work while another finger is on a pad?** The tap does nothing, and the 15 seconds run on.
- **Does a tab left open from before the bird could count matter?** Drumming in it dropped a move with a three-beat step from the save. Only the old tab had a notice, and the card just went from the new one.
- **Do two saves at the same instant matter?** When two tabs were scripted to Undo in the same millisecond, one of the two moves was lost, four times in four, with no notice. A person could hardly do that.

### What else was tried, and held

- **The ear:** every tune at every tempo from 60 to 190, jumps between tempos, and one tune after another. Nine drum patterns from 50 to 200 beats a minute, steady and unsteady. Each ended with the right pulse and count.
- **The proved rules of dancing,** over 1.8 million frames of random drumming, stalls, naps and requests. Every move fitted the tempo, none was a boring one, and with a count each began nearest to a one. Of 4,595 moves, 8 began over a sixth of a beat from that one, and the worst by about a quarter.
- **Undo,** in the built page, by mouse, keys and touch: double presses, an open question or guide, a hidden tab, a second tab, full storage, and forgetting one move twice.
- **Saves:** 21,476 small edits to one save, of which only those between moves or at the list's ends gave a surprise. With 1,000 moves the page stayed smooth, and with 3,000 it was jerky but right.
- Not tried: a killed browser, a speaker that lags, and listening to the sound.

### What's called proved

Seven slips, planted together in a copy, left all 163 claims proved. README.md now names these gaps.
- The tests caught five: one Undo applied twice, a nap that teaches three moves, ones that are a beat away from the Booms, inventing without the count, and an ear that ignores the pulse that it has.
- No test caught the other two: a nap that silently drops a waiting request, and applause that cures boredom and tiredness. The program as committed does neither.
