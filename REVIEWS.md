# Reviews

## 2027-01-08, of 5902f84

Two small bugs, both with the browser's storage full. None was found with working storage.
"Spots A" are H8 L6, G5 K7 J4, F7 F5 E9, F7 H6 H11, F5 H4 G4 J11 and H13 H8 G6 E3 D4, which score
534 on voyage 4242. To fill the storage, add to a spare key in localStorage until it's refused.

### Bugs

1. **On the log, a reload or the home button loses an unstored voyage without asking.**
   - Input: fill the storage, and play 4242 in practice with spots A. Press "Finish the voyage", and
     then reload or press the home button.
   - Right: it asks first, as it does at a flare's results. README.md says that if the browser won't
     store a move, the game "asks before a reload or the home button loses a score".
   - Seen: nothing asks, and nothing has said that the voyage isn't kept. The first screen has no
     "Open the log", so the six scores and the challenge are gone. A timed first try doesn't ask
     either, though it does show "Your changes couldn't be saved on this device."
2. **A record that was refused once is never saved, though its voyage is, and a lower total takes its place.**
   - Input: in a fresh browser, fill the storage, and play 4242 timed with spots A. At the sixth
     results, remove the spare key. Press "Finish the voyage", and reload. Then play voyage 7 timed,
     clicking G7, H8, E4, J9 and D6 in flare 1 and moving nobody afterward.
   - Right: the best voyage is 534, and 57 is no record. The browser had room again, and kept the
     voyage as a first try that set a record.
   - Seen: "Your changes couldn't be saved on this device." shows before the reload. After it, the
     log opens with 534 and "Your best yet", but the first screen gives no best voyage. Voyage 7
     then gets "Your best yet", and the first screen says "Your best voyage: 57 of 600".

### For the owner to decide

- **Should going back work when a crewmate has taken the tile?** In 4242, click G10 and D12. Vega's
  button is enabled and names D12, but a press only says "Bolt is already there." README.md gives
  this rule, and the ticket doesn't cover it.
- **Should a challenge ask before it replaces your finished voyage of the same number?** Its main
  button starts a replay at once, and your first try's log can't be got back to compare or send.
  "Bring Comet into your voyage" is the lesser button just above it.
- **Should U work in any keyboard layout?** With the key events of a Russian or Greek layout, it does
  nothing. On a French one, the number row selects only with Shift.
- **Should a shorter phone fit too?** At 390 by 664, "Brace now" is mostly below the screen. At 375
  by 553, so are the back buttons. At 390 by 760, everything fits.
- **May a rival be called "You"?** The log's winner column then says "You", in pink, for flares that
  you lost, under "You wins the voyage".
- **Are the limits on records and links still acceptable?** With the list of what's been seen
  damaged, or after 1,000 other voyages, 4242 was no longer called a replay. An edited kept voyage
  gave a link with 600 as a timed first try. Both are in README.md. It doesn't say that a damaged
  entry for the best total loses that total without a word.

### What was tried

All but the first were on the built site in headless Chromium, in real time, with mouse, touch and
key events. No other browser, real phone or screen reader was tried.

- 1,806 decks against geometry written afresh. The free cells, starting cells and best spots agreed,
  and no dose was 0.6 or more from the unrounded one.
- Eight whole voyages of random picks, drags, back buttons, held keys, reloads and the home button,
  four of them timed and against a rival. At each of some 1,600 steps, the spots, back buttons and
  selection matched a separate model, and so did every dose, score and flare's winner.
- Double clicks and held Enter, U up to the strike, a hidden tab, a processor six times slower, the
  browser's Back button, a crashed tab, two windows moving at once, and three time zones.
- 29 cut, padded or odd links, whole voyages numbered 2^53 + 1 and 2^63 - 1, and 24 odd names.
- Storage that was full, denied, cut short or damaged, and the last warning at ten window sizes.
