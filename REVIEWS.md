# Reviews

## 2027-01-09, after "Show where my friend marked" (ff393e5)

### Bugs, worst first

**1. After a crash, a newly opened challenge gives way to the older one, with no warning.**

- *Input.* In a fresh Chromium profile, open Ann's link:
  `?route=7&from=Ann&beat=84-86-62-62-94-96-76&marks=01dd-f304-e5ec-75dc-c5d9-b2c8-f350`.
  Two seconds later, kill the browser's processes with SIGKILL. Start it again on the same profile,
  and as its first page open Cy's link:
  `?route=7&from=Cy&beat=100-70-36-100-100-100-100&marks=d38f-9668-2cb4-3813-dd00-d817-1c75`.
  Start driving and lock in 14.00 s, which gives "Cy got 100. Cy leads by 16." Then open the page
  with no link, and press "Carry on".
- *Right answer.* "Cy scored 606 on route 7.", and the same result with Cy's flag. README.md says
  that opening a link makes it the route's challenge, in place of any earlier one.
- *What it did.* The title screen says "Ann scored 560 on route 7." The result has the flag
  "Ann 15.00 s", and says "Ann got 84. You're level." Cy's challenge is gone until Cy's link is
  opened again. A plain `?route=7` gives Ann's too.
- *When.* In a fresh profile it happened with a kill 1, 2 or 3 seconds after Ann's link was opened,
  and not 10. With two lights driven first, it happened at 10 and 20 seconds, and not 40. It didn't
  after a clean quit, or with Cy's link on another route.

**2. On a screen 770 to 820 pixels wide, a race's summary hides or cuts off the friend's points.**

- *Input.* Finish a race against Ann's link above, or press "See who won", at 780 by 360 (a phone
  held sideways), 800 by 1280 or 810 by 1080 (tablets). These were Chromium's mobile emulation.
- *Right answer.* Ann's column shows, as it does at 768 and 822 pixels. README.md says that the
  summary has a column of the friend's points, and that a race's screens fit a phone.
- *What it did.* From 770 to 800 pixels, none of her points show. At 780, nor does her heading, and
  the table seems to end at "Points". From 802 to 820 the numbers are cut through, so that at 810
  only the 8 of 84 shows. The table does scroll sideways to them, but at 780 nothing says so. The
  pictures are also just 96 pixels wide there, so at Alder Street the lines at 14.00, 14.50 and
  15.00 s run together.

### For the owner to decide

Each of these was seen. None breaks a rule in README.md.

- **A name can turn a race's figures backward.** With U+202E (right-to-left override) pasted before
  "Ann", "Ann got 62. Ann leads by 26." is drawn as ".62 yb sdael nnA .26 tog nnA". The flag's time
  is unharmed. A name that's only U+200B shows as a blank, and not as "Your friend".
- **With storage full, a reload gives a second go that races.** A mark of 10.00 s at route 7's first
  light gave "Ann leads by 84", and after a reload 14.50 s gave "You lead by 16". Nothing at the
  result says that the mark wasn't saved. The warning comes only at the end of the trip.
- **One damaged first mark costs the route all of its marks.** With `[280,400,9999]` saved, the
  route is offered as new. A damaged seal, by contrast, costs only itself.
- **Carrying on can change who you're racing.** Open Ann's link, then Cy's, go Back and drive a
  light against Ann. With no link, the page then offers to carry on against Cy.
- **A finished first try's summary can't be had again without a challenge.** After a reload, the
  only way to "Challenge a friend" on that route is to replay all seven lights. With a random route,
  its number isn't shown again either.

### What was tried

All of it was on the built page in Chromium, with real mouse and key events. Most drives had their
frames sped up.

- 84 lights on 12 routes, with marks that were exact, a tick off, at either end and random. Each
  meeting and score matched one worked out from the preview's strikes alone. Each trip's link then
  gave the same marks and points in another browser.
- Names with `+ & = # % <`, Hebrew, Arabic, emoji, flags, 900 accents and only spaces. Links with
  bad escapes, huge numbers, a repeated route, a cut end, and a stop or bracket after them.
- Two tabs racing one route, Back to a cached page, storage that's full or refused, and a kill just
  after a mark and just after a trip. No first mark or best that had been saved was lost.
- Double clicks on "Carry on", "Head home" and "See who won" at 15 screen sizes, Enter held down, a
  drag that leaves the timeline, and the shortcuts' letters typed as a name.
- The three flags' labels at seven sizes from 320 pixels up, with long, wide and right-to-left
  names. None covered another or left the screen.

Sound, touch, screen readers and other browsers weren't tried.

## 2027-01-09, a second look (539b5db)

The code is the same as above, and those two bugs weren't tried again. I found no wrong score and no
lost data. These three are all in what's shown, and were seen with Chromium's emulation.

### Bugs, worst first

**3. On a small phone held sideways, the wipers and the signal are off the screen.**

- *Input.* Open `?route=7` on a touch screen of 568 by 320, or 592 by 336. Tap "Start driving".
- *Right answer.* The windshield and the timeline are both in view, as they are at 640 by 360.
  SPEC.md has the player watch the wipers and the signal, and README.md says that the game fits a
  phone.
- *What it did.* The page opens scrolled to its bottom, and stays there after "Start driving" and
  "Drive on". So "Watch and listen" shows with no wipers, signal, dog, fog or score, and only the
  timeline's strikes to go by. At 568 by 320 the page is 787 pixels tall, and the picture alone is
  392. Scrolling to the top shows the wipers, but not the signal or the timeline.
- *When.* Also at 639 by 360, and with a mouse at 546 by 256, as in a small laptop's window at 250%
  zoom.

**4. In a high-contrast theme, the timeline has no line at any mark or at the meeting.**

- *Input.* Turn on `forced-colors: active`, as Windows' contrast themes do, dark or light. Open
  Ann's link from bug 1, start driving, mark 12.50 s and lock it in.
- *Right answer.* The mark can be seen on the timeline, and the result's three flags stand at 12.50,
  14.50 and 15.00 s. README.md says that a friend's flag is at the very tick of their mark.
- *What it did.* Only the labels show, which aren't centered on their ticks. The poles are the color
  of the background, so the player has no line to place against the strikes. The legend doesn't say
  which color is the wipers'. In the summary with the light theme, the player's own lines are nearly
  white on white, and the key draws "Together" and "Your mark" alike.

**5. On a narrow phone, or with larger text, "Watch again" and the help button run off the screen.**

- *Input.* On a touch screen of 360 by 640, set the browser's font size to 20 pixels, start driving
  and wait for the fog. Or keep the usual font at 288 by 512, which is that phone at 125% zoom.
- *Right answer.* Each button is on the screen. README.md says that the game fits a phone.
- *What it did.* "Watch again" runs off the left edge, where no scrolling reaches, and reads
  "tch again". With a font of 24 pixels it reads "ain". The help button is past the right edge, and
  the page scrolls sideways to it.
- *When.* Even at 320 by 640 with the usual font, which is one of the tests' sizes, a touch screen
  makes the page 336 pixels wide and cuts the help button. With a mouse it fits.

### For the owner to decide

- **A friend named "You" can't be told from the player.** The result has the flags "You 10.00 s" and
  "You 14.00 s", and says "You got 84. You leads by 84." to a player who got 0.
- **If copying is refused, trying again covers the buttons.** Each tap on "Challenge a friend" adds
  a notice that stays until it's closed. At 390 by 664, the second covers the lower half of that
  button and of "Take a new route". The notice has the link, but not the result's two lines.

### What was tried

All of it was on the built page in Chromium. Most drives had their frames sped up.

- Three older builds (580453f, c4089af and e1d33f3) and then this one, at one address. The best,
  finished and unfinished first tries, and a challenge with no marks all came through. A tab that
  still ran the old build went on racing, and the new one carried on from its mark.
- Sound, at the real pace, started by a tap and by a key. Each strike's tone at route 7's first
  light began within 20 ms of its time, and both began together at the meeting. Nobody listened.
- Touch: whole trips, two fingers, a long press and quick taps. Also the help opened in the middle
  of a drag, two mouse buttons at once, and the slider's other keys.
- 33 screen sizes from 280 to 2560 pixels wide, at the last light's fog and result.
- The site in a folder with a space and an accent in its name, and by `index.html`. A link with a
  tracking parameter and a fragment. Sorting the summary by each column that can be.
- Names typed through an input method, or with half an emoji, a NUL or a line separator.
- 3,000 saved routes, a processor six times slower, a frozen tab, and a result left running.
- The accessibility tree at a mark and at a result, which names each control and has the result.

Real phones, a real screen reader and other browsers weren't tried.
