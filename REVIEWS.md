# Reviews

## 2027-01-09, at f4467f3

Two small bugs were found. Neither breaks a rule on what the chords hold, or loses saved data.

### Bugs, worst first

1. **A mouse click on a bell is lost if the second chord starts while the button is down.**
   - Input: in a round, after the first hearing, ring one bell and press "Hear both". About 2.09
     seconds later, in the pause between the chords, press the mouse on another bell's picture, and
     let go 0.12 seconds after that. I used a practice of F4 G4 E♭5 C6, rang F4, and clicked E♭5.
   - Right: E♭5 rings, cuts off the chord and becomes the chosen bell, so that the main button says
     "E♭5 was missing". README.md says that the next sound cuts off a chord, and that the answer is
     the bell rung last.
   - Seen, 5 times of 5: E♭5 doesn't ring, the second chord plays on, and the button still says
     "F4 was missing". Someone who presses it without reading gives the wrong answer. The same click
     works 0.2 seconds earlier or later, or on the bell's name, and so does a touch.

2. **The results say "New best score!" of a rehearsal that's far below the best.**
   - Input: with no best score yet, answer all eight chords in one tab (I scored 11), and don't press
     "See how you did". Finish a better rehearsal in a second tab (420). Then press it in the first.
   - Right: "Score 11" and "Best score 420", as when the second tab finishes first.
   - Seen: "Score 11", and beside it "New best score! 420". The saved best score is right.

### For the owner to decide

README.md names each of these gaps, and I saw each happen.

- **A chord damps the ringing bells,** though the ticket says that the next sound shouldn't cut one
  off. That's README.md's open question.
- **The number keys do nothing on the first screen,** and README.md says that they work only in a
  round. The ticket lists the keys among the ways to ring, and says that every screen is the same.
- **Saved text that's cut short costs the whole list and record,** and the page says nothing. The
  old text is kept under "notebook.unread", which the page never reads again.
- **Two tabs can lose answers,** which the owner has settled. When both answered at the same instant,
  8 of 16 answers were saved, but that took a script. A tab whose save had been refused went on
  failing, and said so, after "Forget my record" in another tab had made room.

One isn't named there: two fingers that touch two bells together ring neither, in Chromium's
imitation of a phone.

### What was tried

All of it was on the built site in Chromium, with mouse, key and touch input. Nobody listened.

- Whole rehearsals, through all five levels, and practices. Each round of those was solved from its
  samples by a separate synthesizer, and its second chord was always the stage's bells less one.
- About 3,500 random presses over every screen. There were never more than three bells, a bell twice
  or a bell under a chord, the stage showed the bells that sounded, and the results were silent.
- A separate model of the overlap, over every chord that can be composed. It agrees with the two
  rankings that I compared and with level 5's 631 chords, and a "best clue" is never wholly covered.
- Loudness in the first screen's chord. Its five omissions have one plain level, and span 0.74 dB with
  A-weighting, which is within the settled limit.
- Double clicks and taps on "See how you did", at several sizes and scroll positions. Quick strikes on
  seven bells, down to a width of 320. Caps Lock, the number pad, a reload, and leaving and going back.
- Fourteen saved lists, most of them damaged and one with 5,000 entries, and damaged best scores.
  Storage that's full or denied, and a browser with no sound.

### What README.md called proved

In a scratch copy, I planted six slips at once, and all 137 claims were still proved:

- A practice's answer was also added to the record.
- The best score was wiped before each new score was compared with it.
- Right answers were put in the record as wrong, and wrong ones as right.
- Ringing a bell emptied the list of ringing bells first.
- "Next chord" began a new rehearsal, and so dropped the answers.
- After the answer, the replays were at a fixed loudness.

None is in the program, and I didn't run the tests on them. README.md now says where those proofs stop.

## 2027-01-09, a second look, at 1534c60

No new bug was found. The code hasn't changed since the review above, so its two bugs still stand.

### For the owner to decide

I saw each of these. An owner could fairly leave them all, and README.md names none.

- **A best score that couldn't be saved stays unsaved once there's room again.** With storage full,
  I finished a rehearsal and got "New best score! 50". I made room, and gave one more answer. After a
  reload the record had all nine answers, but there was no best score. The page had gone on saying
  "Your changes couldn't be saved on this device."
- **In high contrast, nothing marks which half of "Your guess, then the gap" is sounding.** With
  forced colors, a review is the same, pixel for pixel, during both chords and after them. The
  picture's legend loses its colors too, and the ranking most of its bars. The game can still be played.
- **The ranking can move under a finger.** On the first screen at 360 by 640, scrolled to show the whole
  ranking, a tap on C4 moves the list up by half a row. A second tap on the same spot, just under the
  middle of C4's row, rings E5 (3 times of 3). It didn't move at twelve other sizes.
- **On some phones, "Forget" opens just where "Forget my record" was,** as at 360 by 640 when scrolled
  to the end. A double tap is safe, with taps up to 0.4 seconds apart. A second tap after 0.6 seconds
  empties the list and the record.
- **Enter rings a bell again if it was chosen with the mouse,** where after a number key it answers.

### What was tried

It was all on the built site in Chromium, with phones imitated. Nobody listened.

- Dialogs. The keys do nothing behind the help or the question about leaving. Double taps on "Review",
  "Close" and "Stay" lose nothing. Escape, a click outside and the browser's request to close each
  silence a review, and its second chord never starts.
- Each row of the results, sorted by "Covered", opens its own review.
- Saved work. A tab that was frozen, or left and gone back to, shows what another tab saved or forgot
  meanwhile. Clearing the site's data in a rehearsal brings nothing old back. Answers whose save was
  refused are saved later, once each. A rehearsal goes on offline, and after the site's script is
  replaced by a copy with a new name.
- Hiding the answer. In eight practice rounds of one chord, the pixels and the accessibility tree were
  the same during the second chord, whichever bell was missing.
- Chance, in the built page. In 150 practices of F4 G4 E♭5 C6, G4 was missing 74 times and E♭5 76.
  Both chords came at all nine loudnesses, and the second was the louder 82 times.
- Damping. The recorded output had no click in 150 quick strikes of one bell, at each of four audio
  buffer lengths from 0.01 to 0.18 seconds. Suspended sound wakes at the next strike.
- Load. After 2,000 quick strikes no bell was left shown as ringing, and the heap was 3 MB. With the
  processor slowed six times, level 5 started within 0.21 seconds, in 60 tries.
- Layout. From 280 to 1,280 wide, the bells and the main button stay put through a replay and an
  answer. A swinging bell takes at most 1% of its neighbor's picture from a click. I also tried
  reduced motion, an Arabic locale, and the first level's choice after going back.
