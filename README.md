# Where the Wolf Sits

This page lets a music student hear why no keyboard can be perfectly in tune. Twelve pure fifths overshoot seven octaves slightly, so every tuning has to hide that excess somewhere. You play a harpsichord, whose sound the page synthesizes, while you push the excess from key to key.

- A **unit** is a 720th of the excess, which is also called the Pythagorean comma. About 31 units make a cent.
- The twelve notes sit round a table, each a fifth above the last. Between each two is a **plate**, which shows how many units wider than pure their fifth is. A narrow fifth has a negative figure.
- The **wolf** is the fifth that's furthest from pure, and is named for its howl. It's asleep while every fifth is under 300 units from pure.
- The **error score** says how sour your chords are, and 0 means pure. It's the root mean square error of their fifths and thirds, in units, rounded down.

Drag a note to tune it, or drag the wolf to another seat. The arrow keys work too. Intervals are drawn as strings, and any that isn't pure throbs once for each beat that you hear. Click a plate to lock its fifth, or a padlock button to lock any fifth or third.

"Favor my chords" retunes for what you've just played, and "Round the table" makes every key as equal as the locks allow. You can also start from any of seven historical tunings, turn a tuning round the table to center it on another key, tune for a piece of your own, undo any change of tuning, and send a friend a link.

## Running it

The page is written in Stet, whose pages are experimental, and has been tried only in Chromium. With Stet and Node 22.15 or later, run this in the project's folder:

    stet run --watch

1. Open http://127.0.0.1:8080. The wolf sits at G♯–E♭, whose plate shows +1095, and the other plates show −165.
2. Press G♯ in the top row of chord buttons. The chord howls, and the error score is 968.
3. Press "Favor my chords". The page says "The error score fell from 968 to 0." That plate now shows 0, and the wolf is asleep.
4. Press "Round the table". The page warns that the score would rise from 0 to 369. Press "Round it anyway", and every plate shows −60.

These commands check the page and release it:

    stet prove            # proves the claims
    stet test             # runs the tests, some of which need Chromium
    stet test --scripts   # also tries the built page
    stet release          # writes the site to site/dist

## What is proved

### The tuning

- The twelve plates are whole units that always total −720.
- Octaves stay pure: the frequency that's worked out for a key is exactly twice that of the key an octave below.
- No move, drag, canceled drag, turn or retuning changes a locked interval, or adds or drops a lock. Locking or unlocking changes that one lock, and no pitch.
- Moving a note takes along just the notes that locks tie to it, and stops short only at a limit.
- Making an interval pure moves only its two notes and those tied to them. It's refused, and nothing moves, just when no way of moving those would do.
- The wolf is found, and sleeps, just as described above. The sourest major third is the one furthest from pure, or in a tie the first clockwise from C.
- Moving the wolf swaps two plates' figures, and leaves the other ten. A swap is refused, and nothing moves, just when the locks and limits rule it out. A drag makes one swap or none, whichever seats it crosses.
- A turn hands each plate's figure to the next plate in that direction, so none is made up or lost. The wolf goes with its figure, even in a tie, and A comes as near to 440 Hz as the limits allow. A turn is refused, and nothing changes, just when it would change a locked interval.
- If a turn changed any pitch, one Undo brings back every pitch, the locks and the wolf's seat.

### Scores and playing

- Favoring and rounding never raise the error score of the chords being scored, unless you agree.
- The score beside a historical tuning is that of the very tuning that picking it gives. It's starred just when no other is lower.
- A piece has 1 to 200 bars, and starts at a transposition of 0. A bar's keys are its notes and no others, with the bass lowest. Transposing keeps every bar, and moves each key by just that many semitones.
- Using, transposing or putting away a piece changes no pitch or lock. While a piece is in use, no chord joins the list of chords played.
- While the page works out whether you played legato, your keys and buttons wait in a queue. None is lost or repeated, only a key's release can go out of turn, and each is free to leave once those ahead have gone and it's 300 ms old.

### Which controls can do what

- The `Workbench`, which holds the tuning, is made only as the page opens.
- Apart from Undo and Redo, only a plate or a padlock button changes a lock.
- Only the code that empties the queue adds a chord, favors, rounds without asking, or uses, transposes or puts away a piece.
- Only the panel of historical tunings and "Round it anyway" can set a temperament whatever its score, and only the two buttons for turning make a turn.

No proof says what's drawn or heard, that a control makes the right move and no other, or that a reload, Back or a link brings back your work. Nor does one rule out a step that stops with an error or never ends.

One rule is checked on every call: Undo and Redo move no locked interval. At a step that changes both pitches and locks, they panic and change nothing.

## What is only tested

Nothing from here on is proved. The tests check these things.

- **Figures.** Errors, frequencies and beat rates match known figures, and each historical tuning has the right fifths and scale in cents. Finding a chord's intervals and adding up their errors gives the score that its frequencies do. Every turn of every historical tuning gets its name, but not with one note a unit sharp.
- **Scoring.** The chords that are scored are the ones you played, or your piece's bars. The historical tunings' scores go by those chords and your present locks.
- **Retuning.** Favoring finds the best tuning, and its search skips only moves that would raise its cost. Rounding and the historical tunings reach their goals. Rounding asks only when it must, and gives the right two scores.
- **Controls.** Each control makes the right move, and the page draws the result. A drag follows the pointer and snaps, and the wolf takes only a seat that's allowed. Random sessions read the locks and the score back from the screen.
- **Undo.** Undo, Redo and Escape agree with a plain list of what you saw, the wolf's seat included. So no step changes both pitches and locks, Redo brings back a turn, and a turn that changes nothing is no step.
- **Legato.** Random legato playing is listed, scored and favored as a plain model's detached playing is, even with buttons pressed meanwhile. That covers which releases go early, and that the queue is emptied in time.
- **Pieces.** Each chord that you write becomes a bar with the right notes and spelling, for every symbol on every root and bass. Bad text is refused, and a piece comes back from its address.
- **Links.** A reload, Back or Forward brings back what you left, and a link opens just what it says. That's tried in random sessions, and on the built page with a slow network.
- **Pointers.** On an emulated phone, a finger drags or scrolls as it should. On the built page, a drag whose release is lost ends as a release would end it.
- **The screen.** Strings throb at the right rate. At 1280×800, the table, the buttons that turn it, the keyboard, the score and its buttons show together, even with 200 bars. You can reach every control without a mouse, the instrument never hides the focus, the wolf's whole focus ring shows, and no message covers the instrument.
- **The sound.** In a recording of the built page, all 49 keys and their octaves are in meantone to half a unit. Ringing strings follow a change of tuning, released ones are damped, and five intervals beat within 0.1 a second of what the page shows. No test judges the tone, or uses a real audio device.

## Other rules and limits

### Tuning by hand

- A note goes at most 1440 units (47 cents) from equal temperament, and a fifth is at most 1080 units narrow. A retuning or a move of the wolf brings A back as near to 440 Hz as those limits allow.
- Between equally sour fifths, the wolf keeps the seat that you gave it, and moving it is a step to undo. While it's asleep, the page names the sourest major third.
- If the page refuses to make an interval pure, to move the wolf or to turn, it says why.
- Only a pointer that's held down drags. If the page is hidden or loses the focus, or the pointer moves with no button down, it's as if you had let go where you last held it. A drag is one step to undo.
- On a touch screen, a swipe on the table scrolls the page, unless it starts on or just beside a note or the wolf. The sleeping wolf can't be dragged, so it scrolls too.
- Undo goes back a million steps, and each repeat of an arrow key is one. On a slow computer, a held arrow key can run on after it's let go.

### Retuning and turning

- Rounding asks first, with both figures, if it would raise either the score that you see or the one that comes once the list of chords has settled. A piece plays on behind the question, whose scores follow it, and the question waits for an answer even if the score would now fall.
- "Round it anyway", picking a historical tuning and turning are your own choices, so they may raise the score.
- Favoring can retune while the score stays the same. Undo is the way back.
- With no chords and no piece, the historical tunings show no scores.
- Sixth-comma meantone takes a sixth of the Pythagorean comma from each fifth but the wolf. Some books use the smaller, syntonic comma.
- A turn is one step to undo, unless it changes nothing, as in equal temperament with A at 440 Hz. Ringing strings follow it. It moves no note from its seat, and doesn't disturb your chords, your piece or the music.
- In the middle of a drag, rounding or picking a historical tuning starts from the tuning before the drag. A turn ends the drag, and turns the plates as they then show.
- When the plates are those of a historical tuning turned, however you got there, the page says so, as in "Vallotti, turned 1 seat clockwise." It counts the shorter way round, and calls six seats clockwise. That tuning doesn't show as picked, and picking it gives it unturned.

### Playing

- You can play with the chord buttons, the keyboard or your computer's keys, or let the page play a piece. Tab and the arrow keys reach the keys that have no letter, and Hold keeps keys down while you tune.
- The last twelve chords count as played, including a built-in piece's bars, but not what the page sounds to accompany a drag. A chord needs a fifth or a third, and each counts once however it's doubled or inverted. Each click on a listed chord forgets one, so a double click forgets two.
- A chord grows until a key is let go. But when two keys overlap by less than 150 ms, and each is also down alone for at least 150 ms, the older counts as let go just before the newer went down. So legato chords are heard apart, and a tapped or rolled chord is one.
- That rule is for typed keys and pointers, and doesn't touch the sound, Hold, the chord buttons or the pieces. If the device stalls, an overlap can seem longer than it was.
- The list and the beats panel never show a legato overlap, and may take 300 ms from the newer key to settle. Meanwhile a chord, favoring, rounding, "Forget all", and using, transposing or putting away a piece each wait their turn.
- Escape lets go of every key, though it may not stop the music while a tip is showing. Opening a list of pieces or keys lets go of those under your fingers, since the page can't hear them come up.

### A piece of your own

Write one chord to a bar in "My piece", with white space or "|" between them. Typing there never plays a note or changes the tuning.

- A note is a capital from A to G, with at most one of ♯, #, ♭ or b.
- A symbol is a note, alone or followed by m, 5, °, dim, +, aug, sus, 7, m7, maj7, °7, dim7 or m7b5. It may end in "/" and a bass note, which joins the chord.
- Any other chord is two to six notes joined by "-" or "·", bass first. It needs a fifth or a third, which goes by the keys, so C-F and C-D♯ will do.
- Anything else is refused, and nothing changes. The message gives the first bad word and its bar, or the limit of 200 bars if that's reached first. Bar lines with nothing between them don't make a bar.

While your piece is in use, every score and retuning goes by all of its bars, so a chord that's written twice counts twice. What you play meanwhile still sounds.

- "Use this piece" picks it in the list of pieces, at a transposition of 0, even if the text is the same. If any piece is playing, yours takes over from its first bar.
- While it's picked, Transpose takes the place of the list of keys, and goes from −6 to +6 semitones. Transposing starts the music again, as a change of key does.
- "Put it away" brings back the chords played, and the built-in piece and key that you last picked. It leaves the box alone. It stops your piece, but lets a built-in one play on.
- None of those three is a step to undo, and neither Undo nor Back brings back a piece that you've replaced or put away.
- A bar sounds each of its notes once. The bass is in the octave below middle C, and the rest are within an octave above it. Pressing a bar stops whatever piece is playing, as a chord button does.
- Tab stops at one bar, and the arrow keys, Home and End go on from there. The list follows the sounding bar unless you've scrolled away, and comes back for the first bar.

### What the page shows

- On the table, the chord buttons, the list of chords played and the ledger of intervals, each note has one name, so A♭ major is shown as G♯ major.
- A bar is shown as you wrote it, but with ♯ and ♭ in its notes' names, and with just "-" if it mixes that with "·". Transposed bars use the table's names.
- The beats panel spells a chord button's or a symbol's notes from its root. It spells a list of notes, or a bass that's no part of the chord, as the bar shows it. It uses the table's names for a note that would need a double sharp or flat, for keys that you play, for the built-in pieces and for what accompanies a drag. An octave's number goes with the letter, so B♯3 is the key C4.
- A string throbs at most 25 times a second, though the figure beside it is the true rate. Above 16, it's drawn as a shallow buzz. A screen needs more than 50 frames a second to show the fastest at their own rate.
- A silent string throbs as it would from the octave below middle C. Where a chord doubles a note, the string follows the pair of keys whose beating overtones are lowest.
- If your device asks for reduced motion, strings show their sourness by width and color alone.
- A message goes above or below the instrument, wherever the window has more room, and moves as you scroll. If there isn't room for several, the newest shows and the others scroll.

### Links, reloads and Back

- The address keeps your work: the tuning, its locks, and the piece in use with its transposition. It follows 300 ms after the last change, and waits for a drag to end. It doesn't keep which of several equally sour fifths has the wolf.
- A reload, Back or Forward brings back your work as you left it there. The chords played and the undo history are lost whenever the page is loaded again.
- A link opens just what it says, whatever you did before in that tab. One that differs only in its piece loads the page afresh too.
- If a link's piece can't be read, the page says so, and still opens its tuning. A link that's cut short opens with no warning if what's left is still a tuning.
- The tab's session storage has each change at once. If it's full, or the browser has no Navigation API, the address follows as fast as the browser allows and is all that's kept.
- On a slow connection, the page that you've left by Back, Forward or a link to another piece goes on showing until the next one comes. What you do on it meanwhile may not be kept.

## The code

| In site | What it has |
|-|-|
| src/app.stet | The page, and the claims about which controls can do what |
| src/rules/ | Plain functions and their claims. Start with tuning.stet, and then workbench.stet |
| src/state/ | The page's vars. bench.stet has the tuning, hearing.stet the queue, stand.stet your piece and which one is picked, and scoring.stet the chords that are scored. saved_work.stet says which saved copy of your work wins |
| src/sound/ | The Web Audio harpsichord, behind a port that tests listen in on |
| src/views/ | The table, the keyboard and the panels, each with its styles and page tests |
| src/helpers.tests | What the page tests share. Legato performances are in performances.tests, and measuring throbs is in views/films.tests |
| test/ | Scripts that try the built page in Chromium, through visitor.mjs. Each begins by saying what it's for |

Any method that's added to `Workbench` has to prove the rule for locks. A new kind of retuning, or a further move after one, would need its own claim about the score. No claim stops bench.stet from putting back an old copy of its `Workbench`, since a var can't hold a `unique` value, so random sessions test for that.

The page uses Stet's look, icons, data table, undo, dialog, toasts, tabs, tooltips, shortcuts and list keys. It leaves out these parts:

- Notes don't use extra/sortable, since they slide by degrees and never change order.
- The bars and the historical tunings aren't data tables, since they're buttons with nothing to sort, and 200 bars have to wrap in a few lines.
- The box for a piece isn't extra/code_view's field, since it has no lines to number and nothing to color.
- The keys that play notes don't go through shortcuts, which doesn't report when a key is let go.
- Rounding's question is an `AlertDialog`, since the words of `dialog.confirm` can't change while it's open.
- Messages don't use widgets/floating, since the list of toasts is already a popover and only needs a corner.
