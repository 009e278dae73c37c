# Reviews

## 2027-01-08, of fed2b28

A second look, where the review below didn't go. It found two small bugs, and no wrong dose, score
or winner. The code hasn't changed since that review, so its bugs and questions still stand.

### Bugs

1. **In a small window that's wider than it's tall, the deck shrinks until it can't be read.**
   - Input: play voyage 4242 in a window of 640 by 600, or of 683 by 650, which is half of a laptop's
     screen. Or play on a small phone on its side, at 667 by 331.
   - Right: a deck that can be judged by eye, with names and doses that can be read. The owner asked
     for both on a phone of 390 by 760, whose tiles are 21 pixels wide. These two windows have more
     room than that.
   - Seen: the panel keeps its 416 pixels, and the deck gets what's left. At 640 by 600, its names
     and doses are specks, and "Open the shutters" runs off the left edge. Clicks still land rightly.

     | Window | Deck, in pixels | A tile |
     |-|-|-|
     | 683 by 690, which is fine | 455 | 25 |
     | 683 by 650 | 211 | 11 |
     | 667 by 331 | 195 | 11 |
     | 640 by 600 | 168 | 9 |
     | 577 by 570 | 105 | 6 |
2. **"Replace voyage 4242?" can throw away another voyage's scores.**
   - Input: play flare 1 of 4242, go home, press "Play a random voyage", and leave its question open.
     In a second tab, start voyage 7 from its link, and play three flares. Go back to the first tab,
     and press "Replace it".
   - Right: voyage 7 isn't lost without a question about it. README.md says that starting a voyage
     asks if it would replace an unfinished one that has a score, and the player agreed only to lose
     4242, which had already gone.
   - Seen: the question still names 4242, while the screen behind it offers "Continue voyage 7 at
     flare 4". The press replaces voyage 7, and its three scores can't be got back.

### For the owner to decide

- **Should a second finger count?** In flare 1 of 4242, touch G10, and touch H8 before the first
  finger lifts. Vega moves, and Bolt's tap is dropped without a word. A thumb that rests on the
  canvas's empty corner blocks every tap while the clock runs. It's deliberate, but isn't in README.md.
- **Should looking back on a phone show the deck?** At 390 by 760, a tap on "Hollow Promises" in the
  log scrolls to its table, and leaves the deck with both crews wholly above the screen.
- **Should "This browser wouldn't copy it" go when a voyage starts?** With the clipboard denied, it
  stays until it's closed. At 390 by 760, it covers "Brace now" and most of each back button during
  the next countdown. It's also the only place where that link can still be read.
- **Is a second look acceptable after the whole browser is killed?** Killed 1 or 3 seconds into a
  timed warning, Chromium hadn't yet written its storage to disk. The voyage continued at that
  briefing, with no word of a replay. Killed after 8 seconds, or closed in the usual way, it continued
  at the results. The page may be unable to help this, but README.md's limits don't give it.
- **Should a voyage play on if the site's data is cleared?** It ends at once and is lost, and the
  page says "The game has moved to another tab.", though there's no other tab.

### What was tried

All but the first were on the release build in headless Chromium, with mouse, touch and key events.
No other browser, real phone or screen reader was tried, and nor was zooming by a pinch.

- All 82,320 decks of the next ten years' daily voyages and of 10,000 others, by the project's own
  geometry. No tanks touched, and each deck had at least 33 free cells and somewhere worth hiding.
- What lies under a second press of the buttons that change the screen, at 11 window sizes. "Play
  another voyage" can lie under "Open the log", but a double click didn't reach it.
- Looking back from each flare to each other, against a rival. The table, winner, rival's crew and
  probe were always as they'd been at the results. Another 600 looks added no nodes or listeners.
- The first screen, warning, results and log from 320 pixels wide, with larger text, and with forced
  colors. Turning the phone during a warning. A crash of the GPU's process, which blanked only the
  table's portraits.
- Caps Lock, the number pad, keys with the focus elsewhere, a pen, other mouse buttons, and a drag
  that ends off the deck.
- Names typed through an input method, of 21 flags or family emoji, and with half a surrogate pair.
- Midnight at New Year on the first screen, the site in a subfolder, and when each sound starts,
  muted or not.

## 2027-01-08, of 5902f84

Two small bugs, both with the browser's storage full. None was found with working storage.
"Spots A" are H8 L6, G5 K7 J4, F7 F5 E9, F7 H6 H11, F5 H4 G4 J11 and H13 H8 G6 E3 D4, which score
534 on voyage 4242. To fill the storage, add to a spare key in localStorage until it's refused.

### Bugs

1. **On the log, a reload or the home button loses an unstored voyage without asking.**
   - Input: fill the storage, and play 4242 in practice with spots A. Press "Finish the voyage", and
     then reload or press the home button.
   - Right: it asks first, as it does at a flare's results. README.md says that if the browser won't
     store a move, the game "asks before a reload or the home button loses a score".
   - Seen: nothing asks, and nothing has said that the voyage isn't kept. The first screen has no
     "Open the log", so the six scores and the challenge are gone. A timed first try doesn't ask
     either, though it does show "Your changes couldn't be saved on this device."
2. **A record that was refused once is never saved, though its voyage is, and a lower total takes its place.**
   - Input: in a fresh browser, fill the storage, and play 4242 timed with spots A. At the sixth
     results, remove the spare key. Press "Finish the voyage", and reload. Then play voyage 7 timed,
     clicking G7, H8, E4, J9 and D6 in flare 1 and moving nobody afterward.
   - Right: the best voyage is 534, and 57 is no record. The browser had room again, and kept the
     voyage as a first try that set a record.
   - Seen: "Your changes couldn't be saved on this device." shows before the reload. After it, the
     log opens with 534 and "Your best yet", but the first screen gives no best voyage. Voyage 7
     then gets "Your best yet", and the first screen says "Your best voyage: 57 of 600".

### For the owner to decide

- **Should going back work when a crewmate has taken the tile?** In 4242, click G10 and D12. Vega's
  button is enabled and names D12, but a press only says "Bolt is already there." README.md gives
  this rule, and the ticket doesn't cover it.
- **Should a challenge ask before it replaces your finished voyage of the same number?** Its main
  button starts a replay at once, and your first try's log can't be got back to compare or send.
  "Bring Comet into your voyage" is the lesser button just above it.
- **Should U work in any keyboard layout?** With the key events of a Russian or Greek layout, it does
  nothing. On a French one, the number row selects only with Shift.
- **Should a shorter phone fit too?** At 390 by 664, "Brace now" is mostly below the screen. At 375
  by 553, so are the back buttons. At 390 by 760, everything fits.
- **May a rival be called "You"?** The log's winner column then says "You", in pink, for flares that
  you lost, under "You wins the voyage".
- **Are the limits on records and links still acceptable?** With the list of what's been seen
  damaged, or after 1,000 other voyages, 4242 was no longer called a replay. An edited kept voyage
  gave a link with 600 as a timed first try. Both are in README.md. It doesn't say that a damaged
  entry for the best total loses that total without a word.

### What was tried

All but the first were on the built site in headless Chromium, in real time, with mouse, touch and
key events. No other browser, real phone or screen reader was tried.

- 1,806 decks against geometry written afresh. The free cells, starting cells and best spots agreed,
  and no dose was 0.6 or more from the unrounded one.
- Eight whole voyages of random picks, drags, back buttons, held keys, reloads and the home button,
  four of them timed and against a rival. At each of some 1,600 steps, the spots, back buttons and
  selection matched a separate model, and so did every dose, score and flare's winner.
- Double clicks and held Enter, U up to the strike, a hidden tab, a processor six times slower, the
  browser's Back button, a crashed tab, two windows moving at once, and three time zones.
- 29 cut, padded or odd links, whole voyages numbered 2^53 + 1 and 2^63 - 1, and 24 odd names.
- Storage that was full, denied, cut short or damaged, and the last warning at ten window sizes.
