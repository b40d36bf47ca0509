# Where the Wolf Sits

Twelve pure fifths overshoot the octave, so every keyboard tuning has to hide the excess somewhere. This page seats the twelve notes round a table, and lets you push that excess about while you play a harpsichord. It synthesizes all of its sound.

- **Play** with the chord buttons, the keyboard or your computer's keys, or let it play a piece. Hold keeps keys down while you tune.
- **Drag a note** to tune it, or **drag the wolf** to another seat. The arrow keys work too.
- **Watch the strings.** A pure interval sits still, and any other throbs once for each beat that you hear.
- **Lock** a fifth by clicking its plate, or any fifth or third by its padlock button.
- **Favor my chords** retunes for what you've just played. **Round the table** makes every key equal, as far as the locks allow.
- Start from any of seven historical tunings, undo any change of tuning, or send a friend the address.

It's written in Stet, whose pages are experimental. It has been tried only in Chromium.

    stet run --watch    # serves the page, and needs Node 22.15 or later
    stet test           # some tests need Chromium
    stet prove
    stet release        # writes the site to site/dist

## An open question

The brief says that an automatic retuning never worsens the score, and also that the page can make every key equal. Equal keys are often worse for the chords that were played. So when rounding the table would raise the score, the page gives both figures and goes ahead only if you agree. Picking a historical tuning counts as tuning by hand, and doesn't ask. Should rounding refuse instead?

## The rules, and what's proved

These are proved, for calls that return:

- **The twelve adjustments are whole units that always total −720.** There are 720 units in the Pythagorean comma, and an adjustment is how much wider than pure a fifth is.
- **Octaves stay pure.** The frequency that's worked out for a key is exactly twice that of the key an octave below.
- **Locked intervals never move.** No move of a note or the wolf, and no retuning, changes a locked interval or drops its lock.
- **Favoring chords never raises their error score.** The score is the root mean square error of their fifths and thirds, rounded down.
- The wolf is a fifth that no other is sourer than, and there's none just when all are under 300 units from pure. Moving it swaps two fifths' errors and leaves the other ten, or else is refused.

These are only tested:

- That favoring finds the best tuning, that rounding and the historical tunings reach their goals, and that a drag goes where it's asked to.
- The formulas for errors, frequencies, beat rates and the score, against known figures.
- All that the page does with the rules: which chords it remembers, what it draws, how fast strings throb, which frequencies it sends to the synthesizer, undo, links, and asking before it rounds.

No test listens to the sound. Three chords were rendered by hand in Chromium, and the beats that were measured in them matched the page's figures.

## Other rules that you might notice

- The last twelve chords count as played, including a piece's bars. A chord needs a fifth or a third, and each counts once however it's doubled or inverted. What the page sounds to accompany a drag doesn't count.
- A note goes at most 1440 units (47 cents) from equal temperament, and a fifth is at most 1080 units narrow.
- A retuning, or a move of the wolf, brings A back as near to 440 Hz as those limits allow.
- Each note has one name, so A♭ major is shown as G♯ major.
- A silent string throbs as it would from the octave below middle C. Where a chord doubles a note, the string follows the pair of keys whose beating overtones are lowest.
- Above 16 beats a second, a string is drawn as a steady buzz. If your device asks for reduced motion, strings show their sourness by width and color alone.
- The address keeps the tuning and its locks. A reload forgets the chords and the undo history.

## The code

| In site/src | What it has |
|-|-|
| rules/ | Plain functions and all the claims. Start with tuning.stet, and then retune.stet |
| state/ | The page's vars: the tuning, the drag, the keys that are down and the chords played |
| sound/ | The Web Audio harpsichord, behind a port that tests listen in on |
| views/ | The table, the keyboard and the panels, each with its styles and page tests |

It uses Stet's look, icons, data table, undo, dialog, toasts, tabs, tooltips and shortcuts. It leaves out extra/sortable, since notes slide by degrees and never change order. The keys that play notes don't go through shortcuts, which doesn't report when a key is let go.
