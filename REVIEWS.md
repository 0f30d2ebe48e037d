# Reviews

## 2027-01-08, at d141e8f

Two bugs were found, of which the second is slight.

### Bugs, worst first

**1. On a narrow phone the page is wider than the screen, and Undo can be out of sight.**
- Input: Chromium as a phone, with touch, at 320 × 568, and three kept moves. Scroll to the end, then back up about 100 pixels. Forget the top move, and confirm.
- Right answer: the page fits, and the notice and its Undo are on the screen. The ticket says that Undo "must work by touch" and "be legible on a phone", and the project's own test of the notices uses this size.
- What it did: the page is 354 pixels wide, so the Sly DJ, two of the tunes and the tempo are cut off on the right. The notice ran from 549 to 613 pixels down a screen of 568, and Undo from 561 to 601. So only the top of "Biscuit forgot the" could be read, and the word "Undo" didn't show. Someone who doesn't think to scroll within 15 seconds loses the move. Without the scroll back up, Undo shows, but the notice's × is cut off.
- The page is also too wide at 344 pixels. It fits at 360, and at 320 with a mouse. No real phone was tried, and the widths may differ with its fonts. This gives `true`, and should give `false`:

      stet eval site/src/app.stet <<'END'
      tab = open_blank_tab(); tab.add_touch_screen(); tab.resize(320, 568); tab.visit("/"); tab.overflows_horizontally(css("html"))
      END

**2. The notice miscounts the lost moves if a save is damaged where two moves meet.**
- Input: a save of three moves, with the `],[` between the first two deleted.
- Right answer: both are kept, or the notice says that 2 were lost. README.md says "A notice says how many moves were lost".
- What it did: only the third move was kept, and the notice said "1 move was lost". With a second comma there instead, all three were kept, and it still said "1 move was lost".

### For the owner to decide

README.md names each of these, and each was seen.
- **Should a little damage outside the moves lose the whole bird?** With only the save's last `}` missing, or a bad `last_danced`, the page opens with a new bird, though every move is intact. It says so, and keeps the old text, but nothing restores that.
- **Should Undo give back the old name of a move that was applauded meanwhile?** Forget the "Velvet Thunder Sunburst No. 2" as it's being danced, with its twin already gone, then applaud and Undo. It comes back as the "Velvet Thunder Sunburst", and the ticket asks for "the same name".
- **Should Undo work while another finger is on a pad?** The tap does nothing, and the 15 seconds run on.
- **Does a tab left open from before the bird could count matter?** Drumming in it dropped a move with a three-beat step from the save. Only the old tab had a notice, and the card just went from the new one.
- **Do two saves at the same instant matter?** When two tabs were scripted to Undo in the same millisecond, one of the two moves was lost, four times in four, with no notice. A person could hardly do that.

### What else was tried, and held

- **The ear:** every tune at every tempo from 60 to 190, jumps between tempos, and one tune after another. Nine drum patterns from 50 to 200 beats a minute, steady and unsteady. Each ended with the right pulse and count.
- **The proved rules of dancing,** over 1.8 million frames of random drumming, stalls, naps and requests. Every move fitted the tempo, none was a boring one, and with a count each began nearest to a one. Of 4,595 moves, 8 began over a sixth of a beat from that one, and the worst by about a quarter.
- **Undo,** in the built page, by mouse, keys and touch: double presses, an open question or guide, a hidden tab, a second tab, full storage, and forgetting one move twice.
- **Saves:** 21,476 small edits to one save, of which only those between moves or at the list's ends gave a surprise. With 1,000 moves the page stayed smooth, and with 3,000 it was jerky but right.
- Not tried: a killed browser, a speaker that lags, and listening to the sound.

### What's called proved

Seven slips, planted together in a copy, left all 163 claims proved. README.md now names these gaps.
- The tests caught five: one Undo applied twice, a nap that teaches three moves, ones that are a beat away from the Booms, inventing without the count, and an ear that ignores the pulse that it has.
- No test caught the other two: a nap that silently drops a waiting request, and applause that cures boredom and tiredness. The program as committed does neither.
