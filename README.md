# Where the Wolf Sits

Twelve pure fifths overshoot the octave, so every keyboard tuning has to hide the excess somewhere. This page seats the twelve notes round a table, and lets you push that excess about while you play a harpsichord. It synthesizes all of its sound.

- **Play** with the chord buttons, the keyboard or your computer's keys, or let it play a piece. Tab and the arrow keys reach the keys that have no letter. Hold keeps keys down while you tune.
- **Drag a note** to tune it, or **drag the wolf** to another seat. The arrow keys work too.
- **Watch the strings.** A pure interval sits still, and any other throbs once for each beat that you hear, up to 25 times a second.
- **Lock** a fifth by clicking its plate, or any fifth or third by its padlock button.
- **Favor my chords** retunes for what you've just played. **Round the table** makes every key equal, as far as the locks allow.
- **Turn the tuning** round the table, a seat at a time, to center it on another key.
- **Write a piece of your own,** of up to 200 bars, and then hear it, transpose it and tune for it.
- Compare seven historical tunings and start from any of them, undo any change of tuning, or send a friend the address.

It's written in Stet, whose pages are experimental. It has been tried only in Chromium.

    stet run --watch      # serves the page, and needs Node 22.15 or later
    stet test             # some tests need Chromium
    stet test --scripts   # also tries the built page: its sound, focus ring, slow reloads and drags
    stet prove
    stet release          # writes the site to site/dist

## The rules, and what's proved

These rules are proved, apart from what each says is only tested. They share three gaps. No proof says what's drawn or heard, that a control makes the right move and no other, or that a reload, Back or a link brings back what you had. Nor does one rule out a step that stops with an error or never ends.

- **The twelve adjustments are whole units that always total −720.** There are 720 units in the Pythagorean comma, and an adjustment is how much wider than pure a fifth is. It's the figure on that fifth's plate.
- **Octaves stay pure.** The frequency that's worked out for a key is exactly twice that of the key an octave below.
- **Locked intervals never move.** No move, drag, canceled drag, turn or retuning changes a locked interval, or adds or drops a lock. Locking or unlocking changes that one lock, and no pitch.
- **Favoring and rounding never raise the error score unasked.** The score is the root mean square error of the chords' fifths and thirds, rounded down. The rule is proved for whichever chords are being scored. That those are the ones you played, or your piece's bars while it's in use, is only tested. So are finding their intervals, adding up the errors, and that rounding doesn't ask when it needn't.
- **The score beside a historical tuning is that of the very tuning that picking it gives,** and it's starred just when no other is lower. That it's worked out for your present locks and chords is only tested.
- **Turning only moves figures from plate to plate.** Each goes to the next plate in that direction, so none is made up or lost. The wolf goes with its figure, and A comes as near to 440 Hz as the limits allow. A turn is refused, and nothing changes, just when it would change a locked interval.
- **One Undo takes back one turn exactly,** with every pitch, the locks and the wolf's seat, if the turn changed any pitch. That a turn which changes nothing is no step, and that Redo brings a turn back, are only tested.
- **Using, transposing or putting away a piece changes no pitch or lock.**
- A piece has 1 to 200 bars, and starts at a transposition of 0. Transposing keeps every bar, and moves each of its keys by just that many semitones. A bar's keys are its notes and no others, with the bass lowest. That each chord you write becomes a bar, and has the right notes, is only tested.
- No chord joins the list of chords played while a piece is in use.
- The third that's named as sourest is the major third furthest from pure. In a tie, it's the first clockwise from C.
- While the page works out whether you played legato, your keys and buttons wait in a queue. None is lost or repeated, only a key's release can go out of turn, and each is free to leave once those ahead have gone and it's 300 ms old. Which releases go early, and that the page empties the queue in time, are only tested.
- Moving a note takes along just the notes that locks tie to it, and stops short only at a limit.
- Making an interval pure moves only its two notes and those tied to them. It's refused, and nothing moves, just when no way of moving those would do.
- The wolf is the sourest fifth, and it's asleep just when all are under 300 units from pure.
- Moving the wolf swaps two plates' figures, and leaves the other ten. A swap is refused, and nothing moves, just when the locks and limits rule it out. A drag makes one swap or none, whichever seats it crosses. That a drag or an arrow key takes a seat that's allowed is only tested.

In the code, the tuning is kept in a `Workbench`. Any method that's added to it has to prove the rule for locks too.

The compiler also checks the claims in app.stet, which stop the page from going round these rules:

- A `Workbench` is made only as the page opens.
- Apart from Undo and Redo, only a plate or a padlock button changes a lock.
- Only the code that empties the queue for legato adds a chord, favors, rounds without asking, or uses, transposes or puts away a piece.
- Only the panel of historical tunings and the button "Round it anyway" can set a temperament whatever its score.
- Only the two buttons for turning make a turn.

They wouldn't stop state/bench.stet from putting back an old copy of its `Workbench`, since a var can't hold a `unique` value. Random sessions test for that. A new kind of retuning, or a further move after one, would need its own claim about the score.

**Checked on every call:** that Undo and Redo move no locked interval. They panic, and change nothing, at a step that changes both pitches and locks. That the history never holds such a step is tested, against a plain list.

These are only tested:

- That favoring finds the best tuning, that rounding and the historical tunings reach their goals, and that a drag follows the pointer and snaps.
- The formulas for errors, frequencies and beat rates, against known figures, and the score, against one that's worked out from the frequencies.
- Each historical tuning, against the fifths that it's meant to narrow and its scale in cents.
- Naming a turned tuning: every turn of every historical tuning, and each with any one note a unit sharp.
- Reading a piece: every symbol on every root and bass, against a table of semitones, and the refusals. Also how notes are spelled, and that a piece comes back from its address.
- That the retunings' search skips only moves that would raise its cost.
- All that the page does with the rules: which move each control makes, which chords it remembers, what it draws, how fast strings throb, links, and rounding's question and its two scores. Random sessions read the locks and the score back from the screen as they go.
- That legato playing is listed, scored and favored as detached playing is, against a plain model, on random performances and with buttons pressed while the list settles.
- That a reload, Back or Forward brings back what you left, and that a link opens just what it says. Random sessions check that against a plain list. site/test/reload.mjs and leaving.mjs try it on the built page with a slow network, and make changes while a page is on its way.
- That Undo and Escape put the wolf back.
- That on an emulated phone a finger drags each note and the wolf without scrolling, and that a swipe from elsewhere on the table only scrolls.
- That a drag whose release is lost ends as a release would have ended it, which site/test/pointer.mjs tries on the built page.
- That at 1280×800 the table, the buttons that turn it, the keyboard, the score and its buttons show together, even with 200 bars.
- That the keyboard alone reaches every control, that the instrument never hides the focus, and that no message covers the instrument.
- That the wolf's whole focus ring shows, which site/test/focus.mjs reads from pictures of the built page.
- The sound, which site/test/sound.mjs records from the built page in Chromium. In meantone, all 49 keys and their octaves are in tune to half a unit. Ringing strings follow a change of tuning, released ones are damped, and five intervals beat within 0.1 a second of what the page shows. It doesn't judge the tone, or use a real audio device.

## Other rules that you might notice

- The last twelve chords count as played, including a piece's bars. A chord needs a fifth or a third, and each counts once however it's doubled or inverted. What the page sounds to accompany a drag doesn't count.
- A chord grows until a key is let go. When two keys overlap by less than 150 ms, and each is also down for at least 150 ms without the other, the older counts as let go just before the newer went down. So legato chords are heard apart, and a tapped or rolled chord is still one. An overlap of 150 ms or more joins two chords, and so does a shorter one if either key is alone for less than 150 ms. The rule is for typed keys and pointers, and doesn't touch the sound, Hold, the chord buttons or the pieces. Keys are timed as the page hears them, so if the device stalls, an overlap can seem longer than it was.
- The list and the beats panel may take up to 300 ms from the newer key to settle, and never show a legato overlap. A chord, Favor my chords, Round the table or Forget all that comes meanwhile waits its turn. Rounding asks if it would raise either the score that you see or the settled one.
- Rounding that would raise the score gives both figures, and asks first. "Round it anyway", like picking a historical tuning, is your own choice and not an automatic retuning.
- A piece plays on behind rounding's question, and the question's scores follow it. So it may come to say that the score would fall, and it still waits for an answer.
- Sixth-comma meantone takes a sixth of the Pythagorean comma from each fifth but the wolf. Some books use the smaller, syntonic comma.
- A note goes at most 1440 units (47 cents) from equal temperament, and a fifth is at most 1080 units narrow.
- Between equally sour fifths, the wolf keeps the seat that you gave it, and moving it is a step to undo. The address doesn't keep that choice.
- A retuning, a turn or a move of the wolf brings A back as near to 440 Hz as those limits allow.
- Only a pointer that's held down drags a note or the wolf. A drag ends if the page is hidden or loses the focus, or the pointer moves with no button down. It's as if you had let go where you last held it, and is one step to undo.
- On a touch screen, a swipe on the table scrolls the page, unless it starts on a note or the wolf. A finger that lands just beside one counts as on it. The sleeping wolf can't be dragged, so it scrolls too.
- Escape lets go of every key. Opening the list of pieces or keys lets go of those under your fingers, since the page can't hear them come up while it's open.
- A message goes above or below the instrument, wherever the window has more room, and moves as you scroll. If there isn't room for several, the newest shows and the others scroll.
- On the table, the chord buttons, the list of chords played and the ledger, each note has one name, so A♭ major is shown as G♯ major.
- The beats panel spells a chord button's or a symbol's notes from its root, and a list of notes as its bar shows it. A note that would need a double sharp or flat takes the table's name, and a bass that's no part of the chord is spelled as the bar shows it. The table's names are also used for keys that you play, the built-in pieces, and what accompanies a drag. An octave's number goes with the letter, so B♯3 is the key C4.
- While the wolf is asleep, the page names the major third that's furthest from pure. In a tie, it's the first clockwise from C.
- Beside each historical tuning is the score that picking it would give, with your locks as they are. The lowest is marked, or all that tie. With no chords and no piece, there are no figures. If you pick one, or round the table, in the middle of a drag, it starts from the tuning before the drag.
- A string throbs at most 25 times a second, though the figure beside it is the true rate. Above 16, it's drawn as a buzz, and its swing is shallow. A screen needs more than 50 frames a second to show the fastest at their own rate.
- A silent string throbs as it would from the octave below middle C. Where a chord doubles a note, the string follows the pair of keys whose beating overtones are lowest.
- If your device asks for reduced motion, strings show their sourness by width and color alone.
- A reload, Back or Forward brings back the tuning, its locks, the piece in use and its transposition, as you left them there. A reload doesn't keep the chords played or the undo history, and nor does Back or Forward if the page has to be loaded again.
- A link opens just what it says, whatever you did before in that tab.
- The address keeps the tuning and its locks, and follows 300 ms after the last change. The tab's session storage has each change at once, under its place in the history. If that storage is full, or the browser has no Navigation API to name the place, the address follows as fast as the browser allows and is all that's kept.
- On a slow connection, the page that you've left by Back, Forward or a link to another piece goes on showing until the next one comes. What you do on it meanwhile may not be kept.
- Undo goes back a million steps, and each repeat of an arrow key is one.

## Limits

- A lock can stop a turn, and the address doesn't keep the wolf's seat in a tie.
- Undo and Back don't bring back a piece that you've replaced or put away.
- A link that's cut short opens if what's left is still a tuning, with no warning.
- On a slow computer, a held arrow key can run on after it's let go.
- Favor my chords can retune while the score stays the same. Undo is the way back.
- Each click of a double click forgets a chord.
- Escape may not stop the music while a tip is showing.

## Turning a tuning

"Turn clockwise" and "Turn anticlockwise" hand each plate's figure to the next plate in that direction. The notes keep their seats. The wolf goes with its figure, even where other fifths are as sour.

- **Locks stay where they are, and can stop a turn.** If a turn would change a locked fifth or third, it's refused, nothing moves, and the page says why. If every locked interval would be just as wide afterward, it goes ahead. The ticket for turning didn't mention locks, and any other way would move a locked interval, make up a figure, or send one to the wrong plate.
- A turn is your own choice, so it doesn't ask even if the score rises.
- Each turn is one step to undo, unless it changes nothing. In equal temperament, that's unless it brings A back to 440 Hz.
- Ringing strings and the address follow it, though the address still doesn't say which of several equally sour fifths has the wolf. Your chords, your piece and its transposition stay as they are, and music plays on.
- A turn in the middle of a drag ends the drag, and turns the plates as they then show.
- When the plates are those of a historical tuning turned, however you got there, the page says so, as in "Vallotti, turned 1 seat clockwise." It counts the shorter way round, and calls six seats clockwise. No historical tuning shows as picked then. Picking one still gives it unturned, and that's what its figure scores.

## A piece of your own

Write 1 to 200 bars in "My piece", one chord each, with white space or "|" between them. Typing there never plays a note or changes the tuning.

- A note is a capital from A to G, with at most one of ♯, #, ♭ or b.
- A symbol is a note, alone or followed by m, 5, °, dim, +, aug, sus, 7, m7, maj7, °7, dim7 or m7b5. It may end in "/" and a bass note, which joins the chord.
- Any other chord is two to six notes joined by "-" or "·", bass first. It needs a fifth or a third, which goes by the keys, so C-F and C-D♯ will do.
- Anything else is refused, and nothing changes. The message gives the first bad word and its bar, or the limit if that's reached first. Bar lines with nothing between them don't make a bar.

While a piece is in use, it stands for the chords played.

- The score, Favor my chords, rounding's question and the historical tunings' figures go by all of its bars, so a chord that's written twice counts twice.
- What you play meanwhile sounds, but isn't remembered. "Put it away" brings back the list as it was, and leaves the box alone.
- Using, transposing or putting away a piece never changes the tuning or its locks, and isn't a step to undo. Like Favor my chords, each waits its turn while the list settles.
- A bar is shown as you wrote it, but with ♯ and ♭ in its notes' names, and with just "-" if it mixes that with "·". Transposed bars use the table's names.
- A bar sounds each of its notes once. The bass is in the octave below middle C, and the rest are within an octave above it. Transposing moves every key by the same distance, from −6 to +6 semitones.
- Pressing a bar stops whatever piece is playing, as a chord button does. Tab stops at one bar, and the arrow keys, Home and End go on from there.
- "Use this piece" picks "My piece" in the list of pieces, at a transposition of 0, even if the text is the same. If any piece is playing, yours takes over from its first bar. Transposing starts it again too, as a change of key does.
- Transpose takes the place of the list of keys while "My piece" is picked. Putting the piece away stops it, but lets a built-in piece play on.
- The list follows the sounding bar, unless you've scrolled away from it. It comes back for the first bar.
- The address keeps the text in use and its transposition. They come after the "#", since a server might refuse so long a query. If a link's piece can't be read, the page says so, and still opens its tuning. Going to a link that differs only in its piece loads the page afresh, as any other link does.

## The code

| In site/src | What it has |
|-|-|
| app.stet | The page, and the claims about all of its handlers |
| rules/ | Plain functions and their claims. Start with tuning.stet, and then workbench.stet |
| state/ | The page's vars: the workbench, the address, the keys that are down, the queue for legato, the chords played, the stand for your piece, the piece that's playing and rounding's question |
| sound/ | The Web Audio harpsichord, behind a port that tests listen in on |
| views/ | The table, the keyboard and the panels, each with its styles and page tests |

It uses Stet's look, icons, data table, undo, dialog, toasts, tabs, tooltips, shortcuts and list keys. It leaves out extra/sortable, since notes slide by degrees and never change order. The bars and the historical tunings aren't data tables, since they're buttons with nothing to sort, and 200 bars have to wrap in a few lines. The box is a plain textarea and not extra/code_view's field, since a piece has no lines to number and nothing to color. The keys that play notes don't go through shortcuts, which doesn't report when a key is let go. Rounding's question is an `AlertDialog`, since the words of `dialog.confirm` can't change while it's open. Messages don't use widgets/floating, since the list of toasts is already a popover and only needs a corner.
