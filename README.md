# Two Left Feet

Two Left Feet is a web page for people who like rotation puzzles. At a village dance, rings of
guests overlap and share places. You call a ring, and it steps clockwise. But if clumsy Barnaby is
in it, it goes backwards and pulls the next ring after it. He moves like everyone else, so the
meaning of each call keeps changing. You win by getting every couple side by side before the tune
runs out of calls.

There are 24 dances on six floors, and 999 encores that are made up from their number.

## Start it, and win a dance

The page is HTML and SVG, written in Stet. You need Stet, and Node 22.15 or later.

    stet run --watch

Open <http://127.0.0.1:8080/?dance=3>. The guests stand on the **floor**, in rings A and B. Partners
dress alike, and Barnaby wears orange stripes. The line of words under the floor is the **caption**.
The pale panel is the **card**, which has the calls left, the couples and six buttons. On a narrow
screen, its parts are above and below the floor. The card says "5 calls left".

1. Point at the letter A, which **previews** its call. The caption says "A steps clockwise." Click
   it.
2. Point at B, which is Barnaby's ring. A is marked "pulled", and the caption says "Barnaby! B steps
   anticlockwise, then pulls A anticlockwise." Click B, and one couple is side by side.
3. Barnaby has now left B, so the caption says "B steps clockwise." Click B again.

The card says "Reunited!", with three stars, and offers the next dance.

You can also call a ring by its letter's key. If you're stuck, Undo is free, Hint gives the next
call or says how far to go back, and Show me plays the recorded solution. The **Program**, at the
top of the page, lists the dances, and has a switch for harder, brisk tunes.

## What's proved, and what's only tested

What the game works out is proved, for every floor and every arrangement. That covers who moves on a
call, which way the arrows point, when a dance is won, that hints are right, and how many stars a
win earns.

What joins the game to the page is only tested. That is which dance, tune, ring and preview the page
hands to the game, how it draws and words the answers, and how it saves and loads stars. The tests
play all 24 solutions, and play the page at random beside a plain model of the rules, to both tunes.

    stet prove             # proves the claims, in about a minute
    stet test --scripts    # runs the tests and reads screenshots, in about a quarter of an hour
    stet release           # writes the site to site/dist

Each subject below ends by saying just what's proved of it. The proofs about the recorded solution,
hints, the notebook and Undo assume that replaying calls doesn't overflow the stack. The longest
tune has ten.

## The rules

### Three rules that must always hold

1. Every call leaves exactly one dancer in each place.
2. Barnaby's place before the call decides which rings turn, and the arrows show that decision
   beforehand.
3. Each starting arrangement has a recorded solution that fits the tune.

All three are proved, and the first for Undo too. The third holds because a dance is checked as it's
made. It's refused if someone is missing or doubled, it's already won, or its solution doesn't work.
For the 24 that stops the build, and an encore tries another start. It's only tested that every
dance and encore gets made, that their solutions are the shortest, and that the arrows are drawn as
they're worked out and can be seen.

### Calls

- A ring without Barnaby steps one place clockwise. A ring with him steps one place anticlockwise,
  and when it has finished, so does the next ring. Nobody else moves.
- The next ring is the next letter, and the last ring pulls A. The two always overlap. A pulled ring
  pulls no other, even if Barnaby is in it.
- In a shared place, Barnaby is in every ring that shares it.
- A dance is won exactly when every couple is side by side, which means in neighboring places on any
  ring. Barnaby and the guests in gray have no partners.
- Undo takes back just the last call, and always lets play go on.
- A floor is refused if it has only one ring, a ring of under three places, or a place twice in one
  ring.

Who moves, when a dance is won and what Undo does are proved. The floors' shapes, the animation and
the music's notes are only tested, and no test judges how the music sounds.

### Previews

- The letter that was last pointed at or focused is previewed, of those that still are. During Show
  me, the call that's coming is previewed instead.
- A finger or a pen previews a letter while it's on it, and then leaves the preview as it found it.
  On a phone, holding a letter previews it, lifting makes the call, and sliding off makes none. A
  pen that hovers previews as a mouse does.
- Each partner or Barnaby whom the call would leave in another place, after any pull, gets a marker
  there, which hides no face, emblem or letter. Under the caption goes "Then 2 of 6 side by side."

It's proved that a previewed call turns the rings that the preview said, in that order, and that a
called ring never steps against its arrows, whatever is previewed. It's also proved that there's a
marker for just those guests, that they land there, and that the count of couples is right. Which
call is previewed, and how markers are drawn, are only tested.

### Pressing a pulled ring

- A press by key, click or tap calls its ring at once, unless the dance is won, the tune is over or
  the ring is marked "pulled".
- A press of a marked ring makes no call. It stops Show me and previews that ring's own call, which
  the next press makes.
- That preview lasts until a call, Undo, Start over, Best try, Show me or a change of dance, or
  until the pointer or the focus next arrives at a letter. It outlasts Hint.
- A click or a tap only previews if the ring was marked when it began, whatever happens meanwhile,
  or is marked when it's let go. So a finger's own preview doesn't let a tap call a pulled ring. A
  call that Show me made meanwhile stands.
- A key goes by what's drawn when it's pressed, so fast keys may differ from slow ones.
- A click or a tap on a letter or on Redo doesn't take the focus. So Redo goes by what's drawn as
  it's let go, which may be a focused letter's preview.

It's proved when a press makes its call, and that a press of a marked ring moves nobody, uses none
of the tune and, while a call can be made, stops Show me. Noting the mark as a press comes down, and
the preview afterward, are only tested. No test uses a pen.

### Tunes

- The usual tune has two more calls than the shortest solution. No game has more calls than its
  tune, and a win on the last call counts.
- "Brisk tunes", at the top of the Program, drops a third of each tune's calls, rounded down, but
  never one that the shortest solution needs. So dances 16 and 24 have 8 and 7 calls, and every
  other dance and every encore drops the full third.
- The card then says "The brisk tune". The calls left, the end of the tune, Hint and dead ends all
  go by it. Every dance keeps its start.
- Turning the switch on or off is leaving the dance and coming back. The Program stays open, and the
  switch stays in view as it scrolls.

It's proved that no game outlasts its tune, and that a brisk tune changes only the tune's length, by
that much, and still fits the recorded solution. The usual tune's length and the switch are only
tested.

### The notebook

- A **line** is a list of calls from the start. The notebook keeps each line that the player dances,
  and all its beginnings. Previews and Show me write nothing, but a player's call after some of Show
  me's writes the whole line. Only leaving the dance empties it.
- While a call can be made, **"From here"** on the card tells of the lines that go on by each ring.
  It says the first that fits of "untried", "won in 4" (the shortest win's calls in all), "dead end"
  (every way on has been danced to the end of the tune) and "best 2" (the most couples side by side
  at the end of any).
- Redo presses the next ring of the most recently danced line that goes on from here, just as the
  player would. It's disabled if there's none.
- Best try goes at once to the end of the best line. That has the most couples side by side, then
  the fewest calls, and then was danced first. It ends whatever Start over ends, and counts as
  dancing that line again. It's disabled until a line ends with a couple side by side, and at the
  end of the best line.
- During Show me, the calls that it has made are "here" for "From here", Redo and Best try. So Best
  try is disabled while those calls are the best line.

It's proved that the notebook starts empty and gains just those lines, that "untried" and the
numbers are right, and that "dead end" is never said wrongly. It's also proved that Redo follows a
line in the notebook, and that Best try goes to a line that none beats, ending a hint and Show me.
It's only tested that "dead end" is always said when it's due, that Redo's line is the latest, that
a tie goes to the first danced, and that Best try counts as dancing again. That many lines don't
slow a press was measured by hand: one took about 0.6 ms with 2,000 lines and with 50,000.

### Hints and Show me

- A hint is right for as long as it's kept. Its plan wins within the tune, and only takes back calls
  after which no win was possible. From there it takes the fewest calls, or from the very start it's
  the recorded solution.
- A hint is shown above the floor as well as on the card, and leaves the preview as it was. It can
  be read at once, whatever is previewed, and stays at the window's edge when the page is scrolled.
- Show me makes the recorded solution's calls and no others.
- Hint and Show me always count as **help**, and nothing else does. Markers, the notebook, Redo and
  Best try aren't help. Help is forgotten on leaving the dance, and not before.

All of that is proved, except how a hint is shown and when the page begins a dance afresh, which
are only tested. The compiler checks that the page can only ask for the solution, or the solver's
answer, by Hint or Show me. It can't stop new code from giving an answer away by other means, such
as a second solver. A test reads the whole page for a leak, but only at the end of dance 1's tune.

### Stars and saving

- Only a win earns stars: three in the fewest calls, two in more, and one after help. Watching Show
  me earns none.
- The same calls earn the same stars to either tune, and a dance has one saved result for both. The
  switch doesn't change it.
- The browser keeps the best stars for the 24 dances, and whether the music is off. A result never
  lowers its dance's stars, and changes no other's. Neither a half-done dance nor an encore's stars
  are kept.
- A damaged entry costs no other dance its stars. Every saved entry that's a whole number from 0 to
  3 is kept, and any other counts as no stars. A saved `2.0` is a whole number, but `"2"` isn't. A
  dance that's saved twice gets the better of its sound entries.
- A save that isn't valid JSON, or isn't a set of entries at all, gives no stars. After any damage,
  the old text is kept aside in `two-left-feet.progress.unread` before it's replaced.

It's proved how many stars a win earns to either tune, taking the recorded solution as the fewest
calls. It's also proved that a dance keeps its better result and changes no other's, and that each
dance gets the best of the sound entries that were read. The compiler checks that only a press of a
ring, by key, button or Redo, awards stars. Reading a save, telling which entries are sound, writing
it, and that nothing else changes it, are only tested.

### Addresses

- Each dance has its own address, such as `?dance=7` or `?encore=300`, and goes on having it.
- Only the address keeps the choice of tune, as in `?dance=8&tune=brisk`. With no `tune`, or any
  other value, the tune is the usual one. Next dance, Encore! and the Program's dances and encores
  keep the choice.
- Back undoes a change of dance, or a turn of the switch. A reload counts as leaving the dance.
- However a dance is come to, it begins as it does when its address is opened. It starts afresh,
  with an empty notebook, no help counted, and the page and the card scrolled to the top. That goes
  for Back, Forward, a reload and the switch too.

These are only tested. That an encore's address goes on meaning the same dance is tested for one
encore on each floor.

### Keys

- The keys are z for Undo, y for Redo, r for Start over, t for Best try, h for Hint and m for the
  music.
- A disabled button's key does nothing.

It's proved that the game refuses Undo, Start over, Best try and Hint just when it says that they're
disabled, and that a refusal changes nothing in it. The buttons and keys themselves are only tested.

### Seeing and hearing the page

- Nothing is cut off in windows from 320 by 256 to 1280 by 800. The floor, "From here" and all six
  buttons are in view together at 1280 by 800 and at 390 by 800. All that's said here of fitting the
  window is as true on a touch screen as with a mouse.
- No hat covers an arrowhead, and a ring has no arrowheads in mid-step.
- Partners share a color and an emblem that nobody else has. Each couple's color is at least 20 from
  every other couple's and from the gray guests', as a plain distance in CIELAB. That goes for full
  color vision, deuteranopia and protanopia, as Chromium emulates them.
- A screen reader is told each ring's own call, whatever is previewed, as in "Ring B goes
  anticlockwise and pulls A. In clockwise order: …". When no call can be made, it's told of none.
  When a press only previews, it announces the caption and the sentence under it.

These are only tested, with touch emulated and no real screen reader. Arrowheads and colors are read
from screenshots, and covered arrowheads are only looked for in the Harvest Hall.

### Limits

- Stet's pages are experimental, and this one has only been tried in Chromium.
- Some encores are the same puzzle.
- The notice of a failed save may cover a button until it's dismissed.
- Forced colors, larger browser fonts, Shift with a letter and non-Latin keyboards aren't promised.

## The code

The code is in site/src, and each file's tests and styles are beside it, under the same name.

| Part | Files |
|-|-|
| The rules | guests, floor, calls, couples, dance, game, signs, forecast, notebook, solver, advice, visit, progress |
| The puzzles | venues, geometry, program, encores |
| Other plain code | motion, tune, words |
| The page's state | evening, address, aiming, animation, showing, scorebook, band, speaker |
| What the player does | presses, controls, keys, arrivals, takeover |
| The views | app, stage, arrows, figures, scenery, hints, card, stave, rating, chooser, help |

evening.stet holds the dance that's under way. presses.stet follows a press from coming down to its
call, and takeover.stet says what each action cuts short. site/style.css has the colors and fonts,
and site/layouts.css has the three layouts, with every media query on the window's size.

Five files of tests span several modules: brisk, layouts, screen_readers, tries (the notebook on the
page) and whole_page (the random play). The helpers that tests share are in site/src/test_helpers,
and speaker.fakes silences the band. The scripts that read screenshots are in site/test.

The spec functions, test_models/jottings.tests, and the plain models in whole_page.tests and
arrows.tests look like copies of the code that they check. Keep them apart from it and from each
other, or one slip would change both.

The page uses Stet's look, icons, dialogs, tooltips and shortcuts. It leaves out extra/undo, because
a game is already its list of calls, an undo has to know which call to dance backwards, and Redo
follows any branch of the notebook. It leaves out toasts, because news of the dance has to stay on
the card until the player acts on it.
