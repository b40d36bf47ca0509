# Reviews

The four bugs below have since been mended, and a swipe on the table now scrolls. On the other questions, the owner chose to leave the page as it is, and README.md lists them as limits.

## 2027-01-08, at 71a3f34

Two bugs were found, and both lose work that the address should keep. Turning itself had none.

### What was tried

All of it was on the built page in Chromium, with an emulated touch screen for the phone. Nobody listened to the sound.

- The ticket's seven cases and its Kirnberger example. Turning by taps, a double click and a held key, and whether the buttons stay put at eleven window sizes. The pitches that ringing strings are given after a turn.
- About 2,200 random turns, retunings, drags and other moves, with Undo, Redo and Escape, against a separate model. They began from tunings with ties, notes at their limits and up to eight locks, with transposed pieces of up to 200 bars. No proved rule failed, no move of one unit improved on a favored tuning, and no button took half a second.
- Odd text in the box, damaged links, legato chords, Hold, the sorted ledger, and a history of 6,000 steps.
- Reloading at different moments and speeds, opening one link over another, and going Back.

### Bugs

**1. Back doesn't bring her piece back, and her next change wipes it out.**

1. Pick Vallotti, and use the piece `Ab Db Eb7 Ab`. It scores 466.
2. In the same tab, open a friend's link that's also in Vallotti: `?tuning=180.120.60.0.-60.-120.-60.0.60.120.180.240#piece=C%20F%20G&transpose=0`.
3. Turn clockwise, wait a second, and press the browser's Back.
4. Turn clockwise again.

After step 3, the page should show her piece in Vallotti, at 466. That's what the address then says, and README.md has the address keep the tuning and the piece. Back does just that if step 3's turn is left out, or if the friend's link has another tuning.

Instead, the address has her piece, but the page still shows `C F G` in "Vallotti, turned 1 seat clockwise.", at 224, with no message. Step 4 then writes `C F G` over her address. Now Back, Forward and a reload all give the friend's piece, and hers is gone.

The same happens in the opening meantone, with Favor my chords for the first turn, and with Copy a link for the second. If she had no piece, Back still leaves the friend's on the page.

**2. A reload just after a change can lose it, and the whole run of changes before it.**

1. Serve the page so that its HTML takes 400 ms to come, as on a slow connection.
2. Pick Vallotti, and wait a second.
3. Turn anticlockwise four times, about 150 ms apart, and reload 100 ms after the last.

It should come back as "Vallotti, turned 4 seats anticlockwise." README.md says that a reload at any moment keeps the tuning and its locks, and the ticket's case 2 reloads after turning.

Instead, it came back as plain Vallotti, three times out of three, with no message and nothing to undo. Ten presses of an arrow key were all lost in the same way, and so was a new lock.

The loss came when a reload began less than 300 ms after the last change, and was still loading at 300 ms. With no delay added to the server, a reload about 250 ms after the last turn lost all four too.

### For the owner to decide

README.md gives or implies the first three, so they aren't counted as bugs.

- **Should a lock stop a turn?** In Werckmeister III or Kirnberger III, lock C–G and turn clockwise. The page refuses, and says why. That keeps SPEC.md's rule for locks, but the ticket doesn't mention them.
- **Should the address keep the wolf's seat in a tie?** At the end of the ticket's case 6, the wolf is at F–C. A reload keeps the plates, but seats it at C–G.
- **Should there be a way back to a piece that she has replaced?** Write over one and press "Use this piece", and neither Undo nor Back has the old one. "Put it away" and then a reload loses it too. It may be 200 bars.
- **Should a link that's cut short in its tuning be refused,** as one that's cut in its piece is? Meantone's link without its last digit, `?tuning=315.210.105.0.-105.-210.-315.-420.-525.630.525.42`, opens as "your own" tuning, with F 378 units lower and no warning.

## 2027-01-08, second review, at 8a48215

Two more bugs were found, both smaller than those above. The code hasn't changed since that review, so its bugs and questions are still open.

### What was tried

This review went where the first didn't: the pointer, the focus, touch, the running sound and speed. All of it was on the built page in headless Chromium, with simulated input. Nobody listened to the sound.

- 1,760 random actions that mixed typed keys, Hold, pieces, transposing, drags and retunings. After each, the ringing strings were just the keys shown as down, at the right pitches. All 5,820 rows that the beats panel showed had the right width and rate, by a separate calculation. Escape always left silence at the end.
- Eight minutes of the prelude, with no growth in memory or audio nodes. Playing in a hidden tab, and coming Back to a page that was playing. The output's peak, which didn't clip with ten keys held, though it did on the way to all 49.
- Drags that end outside the window, or meet a right click, the wheel or a change of tab. Touch drags and three-finger chords. Whether each note, plate and the wolf can be hit, in every turn of Pythagorean and meantone, at eight window sizes.
- Keys held while the focused button is disabled or removed, or while rounding asks. Ctrl+Z in the box, on the lists, and with German and Russian keys.
- Links with huge numbers, leaving the page just after a change, phones held sideways, and speed with 200 bars and with a slowed processor.

### Bugs

**1. A drag that's let go in another tab never ends, and the note then follows the bare pointer.**

1. Pick Vallotti. Press the mouse on A, and drag it 10 pixels down, so that D–A shows +40 and A–E shows −280.
2. With the button still down, switch to another tab, as Ctrl+Tab does. Let go there, and come back.
3. With no button down, move the pointer over to G.
4. Click the C major button, wait a second, and reload.

The drag should be over by step 3, either kept or canceled. Moving a pointer with no button down mustn't retune anything, and the keyboard's keys do come up when the page loses the focus.

Instead, step 3 takes A to its limit, with D–A at −1080 and A–E at +840. A is still held after the click in step 4, and the address still has plain Vallotti, so the reload drops what the plates showed. While the tab is hidden, the drag's chord is also struck again every three seconds. Escape gets her out, if she thinks of it.

It happened four times out of four. The change of tab and the release were sent through Chromium's debugging protocol, so it hasn't been seen with a real mouse.

**2. A link can open a tuning other than its own, if she once left it just after a change.**

1. Open Vallotti's link, `?tuning=180.120.60.0.-60.-120.-60.0.60.120.180.240`.
2. Turn clockwise, and 150 ms later go to another page in the same tab.
3. Wait five seconds, and open the link of step 1 again, as a link and not by Back.

It should open Vallotti, since README.md says that the address keeps the tuning. It does if she waits 600 ms in step 2.

Instead, it opens "Vallotti, turned 1 seat clockwise.", with no message, and the address is rewritten to match. A run of arrow keys in step 2 does the same. Take this with the first review's bug 2, which is about the same 300 ms.

### For the owner to decide

- **Should a swipe on the bare table scroll the page?** No swipe that starts in the table's square does. On a small phone held sideways, that square can fill the window, with the turn buttons and the keyboard below it. At 568×320, scrolled down 287 pixels, only the 4 pixels at each edge scroll it, up or down. At 640×360, it's 16.
- **Should a held arrow key stop when it's let go, on a slow computer?** In equal temperament, hold C major with Hold, and keep Shift+Left down on E for five seconds, at 30 repeats a second. At full speed, E stops within a quarter of a second. With the processor slowed four times, it goes on moving for 11 to 17 seconds.
- **Should Favor my chords say so when it retunes with no gain?** Pick Pythagorean, play just C and G, and press it. It says "The error score stays at 0. The page can find nothing lower.", which sounds as if nothing happened. But the other eleven plates all become −65 or −66. Undo is the way back.
- **Should a double click forget just one chord?** Play C, G, D and A, and double-click C in the list. Both C and G go, and Undo doesn't cover the list.
- **Should Escape stop the music while a tip is showing?** Play a piece, rest the pointer on a plate, and press Escape once. The piece plays on, though the page says "Escape stops the music."
