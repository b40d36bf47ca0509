# Reviews

## 2027-01-08, at 71a3f34

Two bugs were found, and both lose work that the address should keep. Turning itself had none.

### What was tried

All of it was on the built page in Chromium, with an emulated touch screen for the phone. Nobody listened to the sound.

- The ticket's seven cases and its Kirnberger example. Turning by taps, a double click and a held key, and whether the buttons stay put at eleven window sizes. The pitches that ringing strings are given after a turn.
- About 2,200 random turns, retunings, drags and other moves, with Undo, Redo and Escape, against a separate model. They began from tunings with ties, notes at their limits and up to eight locks, with transposed pieces of up to 200 bars. No proved rule failed, no move of one unit improved on a favored tuning, and no button took half a second.
- Odd text in the box, damaged links, legato chords, Hold, the sorted ledger, and a history of 6,000 steps.
- Reloading at different moments and speeds, opening one link over another, and going Back.

### Bugs

**1. Back doesn't bring her piece back, and her next change wipes it out.**

1. Pick Vallotti, and use the piece `Ab Db Eb7 Ab`. It scores 466.
2. In the same tab, open a friend's link that's also in Vallotti: `?tuning=180.120.60.0.-60.-120.-60.0.60.120.180.240#piece=C%20F%20G&transpose=0`.
3. Turn clockwise, wait a second, and press the browser's Back.
4. Turn clockwise again.

After step 3, the page should show her piece in Vallotti, at 466. That's what the address then says, and README.md has the address keep the tuning and the piece. Back does just that if step 3's turn is left out, or if the friend's link has another tuning.

Instead, the address has her piece, but the page still shows `C F G` in "Vallotti, turned 1 seat clockwise.", at 224, with no message. Step 4 then writes `C F G` over her address. Now Back, Forward and a reload all give the friend's piece, and hers is gone.

The same happens in the opening meantone, with Favor my chords for the first turn, and with Copy a link for the second. If she had no piece, Back still leaves the friend's on the page.

**2. A reload just after a change can lose it, and the whole run of changes before it.**

1. Serve the page so that its HTML takes 400 ms to come, as on a slow connection.
2. Pick Vallotti, and wait a second.
3. Turn anticlockwise four times, about 150 ms apart, and reload 100 ms after the last.

It should come back as "Vallotti, turned 4 seats anticlockwise." README.md says that a reload at any moment keeps the tuning and its locks, and the ticket's case 2 reloads after turning.

Instead, it came back as plain Vallotti, three times out of three, with no message and nothing to undo. Ten presses of an arrow key were all lost in the same way, and so was a new lock.

The loss came when a reload began less than 300 ms after the last change, and was still loading at 300 ms. With no delay added to the server, a reload about 250 ms after the last turn lost all four too.

### For the owner to decide

README.md gives or implies the first three, so they aren't counted as bugs.

- **Should a lock stop a turn?** In Werckmeister III or Kirnberger III, lock C–G and turn clockwise. The page refuses, and says why. That keeps SPEC.md's rule for locks, but the ticket doesn't mention them.
- **Should the address keep the wolf's seat in a tie?** At the end of the ticket's case 6, the wolf is at F–C. A reload keeps the plates, but seats it at C–G.
- **Should there be a way back to a piece that she has replaced?** Write over one and press "Use this piece", and neither Undo nor Back has the old one. "Put it away" and then a reload loses it too. It may be 200 bars.
- **Should a link that's cut short in its tuning be refused,** as one that's cut in its piece is? Meantone's link without its last digit, `?tuning=315.210.105.0.-105.-210.-315.-420.-525.630.525.42`, opens as "your own" tuning, with F 378 units lower and no warning.
