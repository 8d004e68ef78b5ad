# Room for a Postscript

The letter is finished, but its writer keeps thinking of more to say. This is a puzzle in which you
squeeze every afterthought into the margins, each touching the passage that it comments on.

- **Play** eight letters from Hattie, who is minding her aunt's house and its goat. Drag a postscript
  onto the paper, pull its tab to wrap its words into another shape, and press its knob to turn it.
  Buttons and keys do the same jobs, and the page's help lists them. Hint shows a place for one
  postscript, and a second press puts it there.
- **Write your own** letter, and the page trims its margins for as long as it can still find a
  layout. You then get a link to send. The whole letter is in the link, and so is a solution.

Your layouts and your draft are kept in the browser. There's no server.

    stet run --watch    # serves it at http://127.0.0.1:8080
    stet test           # needs Node 22.15 or later, and Chromium
    stet prove
    stet release        # writes the site to site/dist, which works from any folder of a static host

It's written in Stet, whose pages are experimental. It has only been tried in Chromium.

## The rules that it keeps

**Every postscript keeps all its words in order, and a word is never split or shrunk.** It's proved
that a postscript's typed text reaches the letter unchanged, that it's cut at white space and nowhere
else, and that its label and then all its words become a piece. It's proved that wrapping keeps each
word whole, in its turn and at its measured width, and that this width is within the piece's cells.

Measuring the words and drawing them are only tested. The tests read back, in Chromium, that
handwriting stays within its room, though an accent on a capital rises a hair above its line. A word
that's set in type is drawn at its natural width, and is tested to fit for Latin, Greek and Cyrillic
letters, emoji and a few words in other scripts. That depends on the device's fonts. A character that
its typewriter font lacks comes from another, so a word in a broad script, such as Tamil, may run
into its neighbors.

**The same width always gives the same shape.** It's proved that a width leaves just one place for
each word, that a piece covers the cells that its words reach and no others, and that moving or
turning it never stretches or mirrors it. The page draws its own handwriting and measures it in whole
numbers, so no font or browser has a say in a shape. That shapes stay the same from one version of
the page to the next is only tested, by pinning every character's width and opening three old links.

**A typed letter is offered as a puzzle only once a fitting layout has been found.** Playing and
sharing both need a `Puzzle`, and it's proved that every `Puzzle` holds a layout that fits its
letter. That rule is checked on every call that makes one, whether the layout comes from the search
or from a link. The search itself is only tested, and it can give up on a letter that has a layout.

**An edit withdraws the link.** It's proved that a search answers only for the draft and the squeeze
that it began with, that any puzzle it offers has just that draft's text, and that a puzzle's link
opens as the same puzzle. That the page asks about the draft that's in the form is only tested, after
every event of every page test. So is finding a postscript's sentence again after an edit.

**A letter is finished just when everything fits.** It's proved that a game is won exactly when
nothing is being dragged and every postscript is on the paper, clear of the letter's cells and of
the others, and sharing an edge with what it's about.

It's also proved that the letter's cells are just those of its words, its signature and its stamp,
and that the signature's are enough for the name. Each passage has just the cells that its own words
lie in, with the signature's for the last, and the passages come in reading order and share no cell.
That they're on the paper and clear of the stamp is checked on every call that lays a letter out, and
the paper is refused if they aren't. That suitable paper is accepted, and where the margins and line
breaks fall, are only tested.

**The passages hold every word of the letter, whole and in order.** It's proved that cutting the body
into sentences never loses, splits, repeats or moves a word, and that the greeting, each sentence and
the closing are laid out on the sheet word for word. Finding the body's lines, and the text by which
the form and the slips name the greeting and the sign-off, are only tested.

**A sentence is never cut at a short form that's followed on its line by a small letter or a digit.**
That's only tested, like the rest of where the cuts fall, on letters drawn at random from short forms
and words that look like them.

Dragging, undo, hints, saving and all that the page shows are only tested.

## Where a sentence ends

- A **short form** is "etc.", or two or more single English letters that each have a full stop, such
  as "p.m." or "U.S." Either may be in capitals or small letters. Brackets or quotation marks round
  it don't matter, nor does a number joined to its front, as in "7p.m.", "7:30p.m." or "£40p.a."
  A number there is anything that has no letters and ends in a digit.
- A short form ends a sentence only if it ends its line, or if the next word begins with a capital,
  after any opening bracket or quotation mark.
- Any other word ends a sentence if it ends its line, or ends in a full stop, "!" or "?", whether or
  not a capital follows. A title such as "Mr." or an initial such as "J." doesn't, and "…" does only
  before a capital.

The text can't always settle it, so this rule still cuts "7 p.m. Friday" and "no. 28" in two.

## Where the brief was silent

- A passage is a sentence, the greeting, or the closing with the name. A postscript may also comment
  on an earlier one, and then has to touch that.
- Meeting at a corner isn't touching.
- A postscript can be put down on top of something while you think. It just doesn't count there.
- Its label, from PS to P⁸S, is its first word and takes up room.
- A typed letter can have 500 characters in 12 paragraphs, and 8 postscripts of 120 characters. A
  word can be about 30 letters long. The largest took 9 seconds to fit at its most cramped.
- The pen knows the English alphabet and the common accents. Any other word is set in a typewriter's
  type, with a fixed room for each character. Lines run from left to right, so a phrase in Hebrew or
  Arabic is refused, and Chinese or Japanese needs spaces to wrap at.

## The code

site/src/rules has the rules, with no vars or views. `spacing`, `block`, `piece`, `pen`, `sheet`,
`layout`, `puzzle` and `attempt` have the main claims, `solver` and `stationer` find layouts and
paper, and `postbag` has Hattie's letters. site/src/views draws them.

Changing a width in `alphabet`, or adding a character to it, changes shapes, so Hattie's solutions
might have to be found again, and old links might no longer open. hand.tests fails if that happens.
A link names each passage by its number, so changing where a sentence ends can also stop one from
opening, or change its puzzle.

The page uses Stet's look, icons, dialog, shortcuts and extra/undo. It leaves these parts:

- extra/sortable orders lists, and these pieces go anywhere on a grid.
- extra/zoomable and extra/gestures pan by dragging, and here a drag has to move a postscript.
- A combobox would add little to a plain select, which has only a few passages to choose from.
- Tooltips and toasts aren't needed, since the keys are on their buttons and there's a status line.
