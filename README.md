# Wipers and Turn Signal

This is a game for long red lights, in which you train your sense of rhythm. There are seven lights
between you and home, and at each one the wipers and the turn signal run at slightly different
rates. You watch them until the windshield fogs over, and then mark when they'll next strike
together. Later lights add a nodding dog, and pairs in which one rhythm runs nearly twice as fast.
At home, you can send a friend a link that races them against you.

## Running it

The game is a web page written in Stet, whose pages are experimental. It has only been tried in
Chromium, which many of the tests need too.

    stet run --watch     # serves it at http://127.0.0.1:8080
    stet test            # runs the tests
    stet test --scripts  # also runs the scripts in test/, which need Python 3.9 or later
    stet prove           # proves the claims
    stet release         # writes the site to site/dist

## Playing it

Open this link in a browser that hasn't driven route 7, such as a new private window.

    http://127.0.0.1:8080/?route=7&from=Ann&beat=84-86-62-62-94-96-76&marks=01dd-f304-e5ec-75dc-c5d9-b2c8-f350

1. The page says "Ann scored 560 on route 7." Press "Start driving".
2. Watch the timeline. The wipers strike every 1.95 s, and the signal follows them by 1.05 s, then
   0.90, 0.75 and 0.60. The fourth sweep is at 6.70 s, so four more will close the gap at 14.50 s.
3. When the fog comes, click or drag on the timeline, or use the arrow keys. To try a near miss,
   press Shift+Left twice, which marks 14.00 s. Enter locks it in, and `?` lists the other keys.
4. The fog clears, the wait plays out as ribbons, and the light turns green. You get 84 points, and
   the page says "Ann got 84. You're level."
5. After six more lights, "Challenge a friend" copies your result with a link of your own.

With no link, you drive a random route and race nobody.

## The rules

The rules in bold must always hold, whatever else is changed. A rule that's listed as proved holds
for every input, and the others are only tested. No proof covers what's drawn or said, whether a
button or a key asks for the right step, or reading and writing a link or a save. The proofs take
the saved marks, the best and the challenge as given.

### A light

A *tick* is a twentieth of a second. The *preview* ends at 8 seconds and the timeline at 24, and the
*wait* runs from the end of the preview to the meeting. A *route* is a number from 1 to 99999, which
deals the rhythms at all seven lights.

These are proved:

- Periods and offsets are whole ticks. The *meeting* is the first tick on which all of a light's
  rhythms strike, including the dog, who's awake at just the fourth, sixth and seventh lights.
- Rhythms are accepted just when their meeting is after the preview and within the timeline. Every
  route can be dealt without a panic, and a trip gets what its route deals.
- The miss is taken as a percentage of the wait and rounded up, and each 1% costs 2 of the light's
  100 points, down to 0. Only an exact mark gets 100, and a smaller share never scores less.
- Time passing, marking, watching again, locking in, skipping the wait and driving on each take
  effect when they suit the moment, and change nothing otherwise. None is taken behind the title
  screen, the help or the summary. Watching again is free.
- Time stands still under the fog, or you could just listen. Until a mark is locked in, the
  timeline's tracks have the preview's strikes, and no later one, ribbon or period. There's no
  result or chime before the clock reaches the meeting.
- Each track has all of its rhythm's strikes so far, then its ribbon, and with the result its
  period. Up to the end of the timeline, a strike's sound is due just as the clock passes it.
- A mark that's locked in stays put, and a light can't be left before it's scored. The next starts
  from the beginning with no mark, and a trip never changes or loses a scored guess.
- The total is the sum of the lights' points, and grows only as a result is revealed. It's never
  over 700, which takes seven exact marks, and adding it up never panics.
- Heading home leads to the summary just when seven lights have been scored. A new route can be
  taken only from there or from the title screen.

These are only tested:

- Each light's rates are as its hint says. Every wait is at least three seconds, the preview shows
  each rhythm at least three times, and there's no earlier moment when all land within a tick.
- Routes 1, 7 and 99999 deal the meetings that they always have, as the links that were sent need.
- With two rhythms, the result says how fast the gap closed. That's the gap from a strike of the
  slower to the nearest of the quicker. If it was ever wider in the wait than at the slower one's
  last strike in the preview, the result gives the widest too. It doesn't say if the gap held still.
- The scene and the timeline follow the clock, which pauses in a hidden tab. You can mark by mouse,
  by touch or by keys, and the keys work wherever the focus is.
- The page's figures match answers that were worked out by hand. The summary's total has the color
  of a light with the average points, rounded down.

### First tries and the best

The first mark that's locked in at each light of a route, even by a replay, belongs to that route's
*first try*. The try is *finished* once it has counted toward the best total.

These are proved:

- Locking in always calls the code that saves a first mark. That adds marks at just the lights that
  have none, and never changes or loses one.
- A trip becomes a *replay* just when it locks in at a light that already has a first mark, or an
  earlier light's first mark isn't its own. It then stays one.
- A try can be carried on just when it has a mark and is unfinished. "Carry on" keeps every first
  mark, and goes to the result of the last.
- A trip is counted as its seventh light is scored or carried on to, and a replay or a shorter trip
  never is. The new best is the greatest of the old one, the earlier totals and this trip's.

These are only tested:

- The title screen offers to carry on the link's route, or with no link the one that last got a
  first mark. "Take a new route" starts a random one, and erases nothing.
- If a link's `route` isn't a route's number, the title screen says so, and acts as with no link.
- A replay is scored as usual, and its summary and its shared result say that it's a replay.
- **While the browser can save, no replay, reload or second tab gives a second go that counts, races
  or is sent.** The title screen keeps up with what other tabs do.

### Races

A race is between first tries. A link can carry a *challenge*, which has the sender's name, if they
gave one, and each light's points and mark. Each mark is *sealed* as four hex digits, in a link or a
save, since beside its points it would give the meeting away.

These are proved:

- A trip has a race just when it has a challenge and isn't a replay, and a new route has none. It
  keeps the challenge that it was started or carried on with.
- **A challenge never changes a deal, a first mark, your points or the best.** The proof covers the
  deal and a trip's marks and points, and what's then saved is only tested.
- A race has the friend's points and marks at just the lights that have been scored, and the lead is
  your total less those points. The mark to flag is the current light's, once that has its result.
- Sealing loses no mark, even one that scored 0. **A friend's mark is used just when it can be
  unsealed and scores their points at that light.**
- A replay sends the first try's points and marks, or none if that lacks a mark. Any other trip
  sends its own, and the points are always seven even numbers.
- "See who won" is offered in place of a replay just when the link's route has a challenge and a
  finished first try. It goes to that try's summary, and writes nothing to storage.

These are only tested:

- A link reads back as the challenge that made it, and has the route alone if there are no points to
  send. Old seals keep their meaning. The same mark has unrelated seals on other routes and lights,
  and one wrong digit never makes another mark's.
- A name is trimmed, cut to 20 characters and shown as plain text, and without one the sender is
  "Your friend". An emoji or a letter with its accents is one character. A name also stops at 1,000
  bytes, so that no link can fill the storage.
- Opening or reloading a link makes it the route's challenge, in place of any earlier one. That goes
  for your own link too, and opening your friend's again brings theirs back. A tab keeps to its own
  link's challenge, even with storage full, and a tab without one follows the saved one.
- The title screen gives the challenge's total whenever it's for that route, by a link or to carry
  on. It also says when driving would be a replay.
- Unless `beat` is seven even numbers from 0 to 100, the title screen says that the challenge is
  damaged, and treats the link as the route alone. It ignores `from` without `beat`, and a challenge
  without a good route. A mark that's missing or bad is left out, with no warning.
- Each result gives the friend's points and who leads, and has a flag for their mark. The summary
  says who won, and has a column of their points and a line in each picture. Its key names them if
  any picture has their line. **A flag or a line is at the very tick of their first mark.**
- The page gives no meeting away before you lock in. **Nothing that's shared gives one away, and the
  page shows a friend's points or mark at a light only once you have your own result there.** The
  views aren't handed those sooner, but could work them out from the rhythms and the address.

### Saves

These are proved:

- Only five things write to storage. They are counting a trip, and saving first marks, a route's
  challenge, your name or the sound switch.
- Of two saved challenges, the one with the later time is chosen. A link is saved unchanged, with a
  later time than the challenge that it found saved, and than any whose time the clock has passed.

These are only tested:

- Each save writes what it should and spoils nothing else, and is checked whenever it's read. A
  damaged challenge is ignored, but a damaged seal costs only that mark. A best that isn't a whole
  number from 0 to 700 is ignored, and the next trip replaces it.
- With storage full, you can still play to the summary. A mark that couldn't be saved is saved with
  the next one, and a first try whose total couldn't be saved stays unfinished.
- A crash or another tab can't lower the best, since each total is also kept in storage that Stet
  says outlasts a crash.
- **A crash never puts an older challenge in place of one that was opened since,** within the limits
  below. Each is saved twice for that, and one test kills a real Chromium.

### Screens

**On the screens and themes below, you can see what you need to play and to read a race.** This is
only tested, in Chromium's emulation and not on real phones.

- No button is cut off, and no screen scrolls sideways, by touch or by mouse. That holds from 280
  pixels wide with the usual font, and from 360 with a font of up to 24 pixels.
- The summary shows both players' points whole at every width. From 390 pixels up, with the usual
  font, its pictures are at least 200 wide.
- The page scrolls to its top as each preview begins. On a screen that's wider than it's tall, from
  540 by 256 pixels up, the wipers, the signal, the dog and the timeline are then all in view. On a
  short one, you may have to scroll down to a button.
- On a phone, each rhythm's strikes have a lane of their own, and a race fits with the longest name.
  The axis labels are centered on their times, and no flag's label covers another.
- A friend's flag and line are violet, and dashed so that another on the same tick shows through. A
  name that's too wide for its flag gets two lines, and is cut off after that.
- In a contrast theme, dark or light, the timeline, the summary's pictures and their key keep the
  game's colors on a dark ground. So each line shows, and matches its entry in the legend or key.

## The limits

- Only this browser knows what you've driven. Every route is new in another browser or with storage
  cleared, and so is one that was driven before the game kept first tries.
- One damaged first mark costs its route all of its marks, though no other route loses any.
- If two tabs lock in at the same moment, one's mark can replace the other's.
- With storage full, a reload gives a second go that races, and the only warning comes at the end of
  the trip. A link may not be remembered then, or if the browser is killed just as it's saved.
- A crash hides the latest saves for a moment after the page next opens. For a link that's opened in
  that moment, the device's clock decides which came last. If the clock has been set back, an
  earlier link may win, until you reload the one that you want.
- Carrying on takes whichever challenge the route has by then, so it can change who you're racing.
- Without a challenge, a finished first try's summary can't be seen again after a reload. To send it
  you have to replay the route, and a random route's number isn't shown again.
- Anyone can edit a link, or read its name and points, so a challenge is taken on trust. Whoever
  runs the game's code can unseal the marks, but they could as well deal the meetings.
- A name isn't otherwise vetted. A right-to-left override in it draws a race's sentence backward,
  one that's only a zero-width space shows as a blank, and a friend named "You" looks like you.
- If the browser refuses to copy, a notice gives the link without the result's two lines. Each try
  adds another, which stays until it's closed, and on a phone they can cover the buttons.
- The tests check which sounds are asked for and in what order, but nobody has listened to them.
- What's proved in game.stet and app.stet rests on Stet's experimental model of a page. It's only
  tested that game.stet plays each sound that's due, never starts a trip over, counts a trip once in
  a tab, and compares a trip with the first try before adding its mark. Only dealing and adding up
  are proved never to panic.

## The code

The code is in site/src, and package.stet limits what the views can reach.

| Files | What they hold |
|-|-|
| rhythm, round, score, stop, trip, session | The rules of a light, a trip and a visit, with their claims |
| first_try, best, offer | The rules of first tries, the best total and the title screen |
| seal, challenge, opening, race | The rules of links and races |
| route, demo | The seven lights and how each is dealt, and the title screen's round |
| motion, ribbon, track, cue, words | What to draw, sound and say, as plain functions |
| game, title | The state of the game in play with its clock, and that of the title screen |
| link, keys, sound, share | The address, the keyboard, the speaker and the clipboard |
| logbook/ | All that the browser saves, with a file for each kind |
| app, header, timeline, panel, summary, help, scene/ | The views and their styles. app.css lists the layouts |

A file's tests are beside it, under the same name. These go by subject instead.

| Files | What they hold |
|-|-|
| peeking.tests, replay.tests | That nothing gives a meeting away, and that a second go never counts |
| receiving.tests, friends_marks.tests, hearing_back.tests | A link's challenge, a friend's flags and lines, and "See who won" |
| fit.tests, previews.tests | That each screen fits, and that each preview is in view |
| logbook/crash.tests, logbook/saved_forms.tests | Crashes, and the saves that players already have |
| driver.tests, saves.tests, samples.tests | The steps and samples that the tests share |
| test/, at the project's top | Scripts that change the font, force colors, refuse a copy or kill the browser |

To run just one script, try `stet build && SITE=site/tmp/site test/crash.py`.

The page uses Stet's look, icons, dialog, toasts, shortcuts and data table. It leaves out the
tooltips, since its few icon buttons are familiar ones and a phone has no hover.
