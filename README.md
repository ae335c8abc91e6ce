# Daughters of an Alphabet

This is a web page for a writer who needs several invented scripts that look related. You seed one
ancestral alphabet, and hand it down a family tree through scribes with different tools and habits.
Their copying joins, straightens and drops strokes, until each branch has an alphabet of its own.
You get your own sentence in every script, a chart that compares them, and a font of each.

The page has no server, and keeps your work in your browser. It's written in Stet, whose pages are
experimental, and it has only been tried in Chromium.

## Make your first script

You need Stet, and Node 22.15 or later. Run this in the project's folder, and then open
http://127.0.0.1:8080.

    stet run --watch

1. Your first visit shows an example. Old Aru is at the top of the tree, and has six descendants.
   Below the tree, all seven scripts write "Ink outlives kings".
2. Press the + under River Hand. A new daughter appears, and the side panel says "Daughter of River
   Hand". Her name and her scribes are picked by chance, so her letters will be yours alone.
3. At the top of that panel, replace her name with "Marsh Hand". Press *Quill*, and drag *Haste* to
   70%. Her card now says "Quill · 70% haste".
4. Below the tree, replace the sentence with "The tide keeps no ledger". All eight scripts write it.
   Any red marks were added by scribes, to tell two look-alikes apart.
5. Press the download button at the end of Marsh Hand's line, and choose *This script, as a font
   (TTF)*. You get `marsh-hand.ttf`, which you can install and type with.

To draw letters of your own, pick the top card. To start afresh, use the *Family* menu.

## What's proved, and what's only tested

A rule that's proved holds for every family that you could make. One that's only tested has held
for those that were tried. The brief gives three rules.

**Every letter descends from exactly one letter of the parent script.** It's proved that each of a
daughter's letters starts with the strokes and marks of one of her parent's, which has the same
sound unless she gained it. Each generation then copies its strokes from that letter alone. No
letter is lost or gained but by her own drops and gains, and none loses all its strokes. What a copy
looks like is only tested. A small letter can still shrink to a point, and it's only tested that the
page says so.

**A mark is added only when two letters become too similar.** Two letters are *confusable* if
they're at least 80% alike and have the same marks, or none. It's proved that each new mark goes on
a letter that was confusable with an earlier one in the alphabet, and that no daughter is left with
two confusable letters. The measure of likeness is proved to be the same both ways round. It's only
tested that it measures as described under [Marks](#marks), and that different marks look different.

**Changing one branch leaves its ancestors and cousins untouched.** It's proved that adding,
changing or removing a branch does just what was asked, and leaves the letters and stand-ins of
every script outside it exactly as they were, in every generation.

It's also proved that working out a family's scripts always finishes and never crashes, whatever has
been drawn. The sections below say which parts of the other rules are proved, and **whatever they
don't call proved is only tested.** In particular, the proofs stop at these places:

- They are about the letters that are worked out. It's only tested that the page and the downloads
  then show those letters, and that inking a letter and drawing the page never crash.
- Those about the page's controls rest on Stet's model of a page, which is experimental. They take
  it on trust that a change starts from the family that's open. That's only tested, and so is that a
  control acts on the selected script and does what its label says.
- The fonts and pictures are only tested. They were also opened by hand in Chromium, and the fonts
  were tried with HarfBuzz, but not in a word processor.

## The rules

### The ancestor

Pick the top card to draw its letters, have them invented, or add sounds such as "th". The pad takes
a pointer or the keyboard, and *New letters* reinvents them all.

- *Invent* and *Add letter* try up to 100 drawings for one that's clearly unlike every letter, and
  otherwise keep the least like.
- A letter that hasn't been drawn stays blank in every script, and is like no other.
- It's proved that a new letter is refused only if its sound is taken or the alphabet is full, and
  that adding, redrawing or removing a letter leaves the ancestor's other letters, their order and
  the tree as they were.
- It's also proved that each of the others keeps its strokes in the last generation of every script
  whose line hasn't dropped it. Its marks can change, since it may gain or lose a look-alike. Gained
  letters aren't covered: adding "th" to the ancestor replaces a daughter's gained "th", until it's
  deleted again.

### The tree

A daughter has one of six tools, a degree of haste, a number of generations and perhaps a habit,
such as hanging letters from a line.

- Chance is seeded. *Try other scribes* changes one branch's seed.
- A daughter doesn't inherit a habit, only the shapes that it made. Letters turn round whenever the
  direction of writing changes.
- It's proved that no script is ever out of date, that a name makes no difference to any alphabet,
  that the tree has no cycles or orphans, and that no two letters of a script share a sound.
- It's proved that each control changes only its own part of the family, such as one branch's tool
  or one letter's last stroke. Only opening or starting a family, Undo and Redo may replace it all.
  For *Clear*, *Invent* and *Delete*, that part is the ancestor's whole alphabet, so it's only
  tested that they change just one letter.

### Marks

To measure how alike two letters are, the page lays their strokes on a grid of 24 by 24, finds what
share of each runs beside the other at about the same slope, and takes the smaller share.

- Of two look-alikes, the later in the alphabet gets the mark, and keeps it even if they drift
  apart. It's proved that marks are inherited unless you leave them off.
- The ancestor is never marked, though the pad warns of a look-alike.
- The Marks panel says why each mark was added, and draws the letter as it was then. It's proved
  that its list has each new mark once, oldest first, with a letter that it really was confusable
  with.

### Gains and drops

A daughter's panel shows her letters, and lets her gain and drop some.

- **A gain** gives a new sound the strokes and marks of any letter of the parent, even one that's
  dropped here. It drifts by its own chance, comes last in the alphabet, and is marked by the usual
  rule. Neither the script nor its parent may have a letter for that sound.
- **A drop** takes an inherited letter away before it's copied, and writes a *stand-in* for it. A
  descendant may gain the sound again.
- A stand-in is spelled once, when the drop is made, with one to three of the other letters that the
  script has then, and nothing left out. So it can't use a dropped sound. A space in it parts two
  letters, so "t h" is t-h even where there's a "th". If one of its letters is dropped in its turn,
  that one's stand-in takes its place, and no sound may come to need over three letters.
- Gains and drops take effect in the daughter's first generation, in the order that they were made,
  and are handed down. She can have 20 in all, counting any that have lapsed. One that can't be made
  is refused with the reason.
- One that a later change makes impossible **lapses**: it does nothing until it's possible again.
  Her list says why, and her card counts these lapses, and no others.

It's proved that every sound that a script can write, all its descendants can write, with one to
three letters that they really have, in every generation, and that no script has over 48 letters.
It's also proved when a single gain or drop is possible, what it then does, that a refused one
changes nothing, and that none changes a descendant's choices for her letters. It's only tested that
they're made in order, that one is refused only if it would lapse or be the 21st, what reasons are
given, and how a stand-in is spelled and respelled.

Gaining, dropping or recopying a letter never changes the strokes of one that doesn't descend from
it. That's proved of each script's last generation, with one exception. If making or taking back a
gain or a drop makes another gain lapse or resume, that gain's sound may pass to a different letter,
with different strokes.

### Fresh copies and bare letters

You can make two *choices* for each of a daughter's letters. Both outlast *Try other scribes*, *New
letters*, the branch's settings and each other, and are kept while the letter is dropped or has
lapsed. Neither counts toward her 20 gains and drops.

***Copy again*** copies one letter by fresh chance, with the branch's own tool, haste, habit and
look, and its descendants follow. *Try other scribes* changes it with the rest, and *Restore* brings
back its first copy. That a fresh copy differs from the first is only tested.

***Leave off marks*** is offered for a letter that has marks. The daughter's last generation then
writes it *bare*, without any mark, inherited or her own. That's what her card, her panel, the
sentence, the chart, the pictures and the font show. *Put marks back* reverses it, and is offered
even if the letter no longer has marks to lose.

- Marks that are still needed stay on, so that no two letters are confusable. The button is refused,
  with the reason, if the letter is at least 80% like another of hers that has no marks.
- If a later change makes that so, the choice lapses: the marks show, and the letter's panel says
  why, until the two part again or the other's marks are put back. Of two such letters that were
  both chosen, the later in the alphabet keeps its marks.
- Her daughters start from the bare letter, and their scribes mark look-alikes by the usual rule.
- Earlier generations keep their marks, in the replay and in *Life of a letter*, and the Marks panel
  still says why each was added. The last frame of the letter's life says "Marks left off", even if
  it had none to lose, but not while the choice has lapsed.

It's proved of every generation of every script that leaving off marks or putting them back changes
no stroke, and no mark outside that script and its descendants. The script's earlier generations
stay as they were, and so do the letters that weren't chosen, and no letter loses just some of its
marks. It's also proved that the choice is kept through a branch's settings, fresh copies, drops and
changes to the ancestor's letters, though those can make it lapse. That a chosen letter is bare
unless it's at least 80% like an unmarked one is proved once the chosen letters have been looked up.
Looking them up is only tested, and so are when the button is offered or refused, and what happens
between two chosen letters.

### Take back

*Take back* is the only way to remove a gain or a drop from a daughter's list, even one that has
lapsed. A letter that's gained here is taken back, and can't be dropped.

- Taking back a gain also clears both choices for its letter, there and in each descendant that's
  then left with no letter for the sound. One Undo brings them all back.
- A descendant that has dropped the sound has no letter for it, and so loses both choices. One whose
  own gain of the sound resumes has a letter, and loses none.
- A descendant's own gains and drops stay, and so do the choices for the letters that she gained.
- If a list has the very same gain twice, its choices go with the last.

It's proved that taking back a gain changes nothing outside that script and its descendants, that it
clears those choices, and that a descendant loses nothing else. It's also proved that taking back a
drop changes no choice.

### The sentence

Each script spells the sentence for itself, with the longest sounds that fit, and counts its dropped
sounds as sounds. Pictures, fonts and the replay do the same.

1. Capitals are ignored, and so is an accent that no sound has on that character. That doesn't split
   a sound: "aé" is written as "ae", unless some sound has "é". Then it only joins the sounds that
   have it, and elsewhere takes its plain letter. But if the ignored accent is a diaeresis, the
   character takes its plain letter and stands alone, so "Fëanor" has no "ea". This step is only
   tested.
2. It's proved that a word is then read from its start, taking the longest sound that fits each
   time, with nothing skipped or used twice, and that the words keep their order.
3. It's proved that a character with no letter takes that of its first part, as "が" takes "か", and
   that failing that it's left out and listed once.
4. It's proved that each sound is written with the script's own letter or stand-in, and that a
   stand-in never joins its neighbors into a longer sound.

What's left out is listed in lower case, with the accents that were typed on it, and a stand-in
that's refused names it in the same way. A character is listed as it's seen, so a flag or a syllable
with its vowel sign is one item. If its first part is written, only the rest is listed. What only
some scripts leave out is listed beside those. Finding the character that was typed is only tested.

All the words of a sentence stand level. It's proved that each word has its own letters' ink, in the
direction of writing, and that its frame has the same top and bottom as the sentence's line. That
the page frames every word on that line, and draws them at one size, is only tested. A word that's
wider than the page has a line to itself, and is drawn smaller.

### What the page shows

- *Watch it drift* replays the family's history on the tree and the sentences.
- *Life of a letter* follows a letter through the generations and through each change of sound, or
  says where it was dropped.
- The chart has the ancestor's rows, and then one for each gained sound, in the order of the columns
  where they first appear. A cell has the letter, with "from t" where it was gained, or else the
  stand-in, as in "as k-s", or else a dash.
- A column of the chart stays hidden until its script is renamed or the chart is left. Hiding one
  hides no row, on the page or in the download.
- A card that has no letter for the selected sound begins with its stand-in, or else with the
  ancestor's letter that it came from. Selecting a script that can't write it selects its first
  letter.
- Wherever a letter is shown, all its marks show whole, clear of captions and of other rows and
  lines. It's proved that the frame which is worked out for a letter, a word or an alphabet holds
  every stroke and mark, with space to spare. That the page, the pictures and the fonts keep those
  frames clear is only tested, and so is the gap between a mark and any other ink.
- A letter that's too big for its cell or card is drawn smaller. The lines of a sentence or a font,
  and the rows of a downloaded chart, grow to fit instead.
- The tool previews show only the marks that a letter inherits.
- In a high-contrast theme, every letter, mark and tree line shows, and whatever is selected has the
  theme's highlight color. This is tested by the pixels of Chromium's dark and light forced colors.

### Pictures and fonts

A sentence or the chart downloads as SVG, and any script as a TrueType font. In a replay, a sentence
or a font is named for the script and the generation that it shows.

A font writes a Latin word with the letters that the page does, whenever the page can write all of
it. That covers a to z and each letter from U+00C0 to U+017F that's typed as one character, with
capitals, longer sounds, stand-ins and the diaeresis. A longer sound is a ligature, so a program has
to have those turned on. A dropped sound of one character is drawn as its stand-in either way. A
font is always typed from left to right. This is tested by reading fonts back through both of their
character tables, for each of those letters and for generated alphabets.

### Saving and undoing

The family is kept in the browser, where it outlasts a crash, and can be saved to a file. Its last
200 changes can be undone, until the page is reloaded or another tab changes it. Each change is made
to the newest saved family, so two tabs can work on one school or letter.

**A saved family always gives the same strokes and the same marks,** in every generation of every
script, since you may have printed them. Only your decisions are saved, so no later change to the
code may alter what the copying makes of them, or the shape in which a stroke or a mark is inked,
though it may move where a mark is drawn. This is only tested, against fingerprints of one saved
family, with and without gains, drops, fresh copies and bare letters, of every tool with every
habit, and of every mark in every tool's ink. Those must never be updated to fit new code.

**The family shown is the one that's saved.** It's proved that the page's one function for drawing a
family is only given one that has been saved or loaded, and that each one that's saved is also
drawn. That includes an undo and another tab's change. That nothing shows a family in some other way
is only tested, by comparing the two after every event of the page tests. It's also only tested that
the family outlasts a crash, that a tab catches up with another before it makes a change, and that
Undo picks the right family.

**Whenever a reload would lose a change to the family, the page is saying so.** If the browser's
storage is full or blocked, the change stays on the screen, under a warning that can't be dismissed.
That stays in view until the family is next saved or loaded, and its button downloads the family on
the screen. The sentence isn't part of the family, so failing to save it only brings a notice that
can be dismissed.

**If the save can't be read,** the page shows the example, with a warning whose button downloads the
saved text exactly as it is. Both go when the family is next changed or replaced.

**Starting or opening a family never replaces your work without your say.** The page asks first,
unless the open family is the unchanged example or the same as the new one. It's proved that any
other family is replaced only after the answer *Replace*, or after *Save to a file and replace* and
a download of that family. It's only tested that this check is given the family that's really open,
with another tab's latest changes, that nothing changes while the question is open, and what's
written in the file.

**A file is refused if it can't be used,** and then nothing is asked or changed. That includes one
whose `next_id` is above a billion, or with a sound that *Add letter* wouldn't make, such as "O",
among the ancestor's letters or in a gain or a drop. A family that's already in the browser opens
all the same, though a file of it that has such a sound won't until that's mended. One whose ids
have passed a billion is renumbered in its file, which changes no stroke or mark.

## Limits

- A script has up to 48 letters, and a family up to 24 descendants, each of up to 20 generations. A
  drawn letter has up to 10 strokes. Opening the page or redrawing a letter works out every script
  again. That takes about a tenth of a second in the example. At those limits it takes a second with
  three strokes to a letter, five seconds with ten, and up to two minutes if every stroke is a long
  scribble.
- A letter that has worn away leaves no dot. One that's drawn under about a tenth of the square's
  size can shrink to a point, where most tools leave no ink. It has also worn away if its only ink
  is the line that its script hangs from or stands on, but a loop or a tail that leaves ink counts
  as a letter. The pad and the script's caption say when one has worn away.
- A letter that's made only of dots can wear away, however large it's drawn.
- *New letters* doesn't ask first, and a double click on *Take back* can take two. Undo mends both.
- A download that the browser refuses goes unnoticed, even by *Save to a file and replace*.
- A sentence has 200 characters at most. In it, ’ isn't ', and a dash doesn't part words.
- A browser has no lock on its storage, so of two saves within a few milliseconds, one may be lost.
- A tab whose save has failed keeps its own family, whatever another tab saves meanwhile. Its next
  save replaces the other tab's without asking.
- The downloaded chart has the alphabet's own order, however the table is sorted.
- The pad shows only its square.
- In a word, a letter is at least as wide as its marks, even if that leaves a break in the line that
  its script hangs from or stands on.
- A long name widens its column in the downloaded chart, and is shortened on its card.

## The code

    stet test --scripts  # some of the page tests need Chromium, as do the scripts in test/
    stet prove

In site/src, `rules/` has the family and how it drifts, `ink/` spells words and turns strokes into
outlines, and `font/` writes TrueType. None of those has vars or views. `studio.stet` has the family
that's open and the steps by which it changes, `studio/` has the rest of the page's state, and
`views/` draws it all. The page tests share `helpers.tests`.

Most claims are on the function or the type that they're about. Those that compare a family before
and after a change are in `rules/promises.stet`, and the steps toward them in `rules/lemmas.stet`.

| Subject | Where it's claimed or tested |
|-|-|
| Descent | `rules/copying.stet`, `rules/scripts.stet`, `rules/reforms.stet` |
| Marks | `rules/letters.stet`, `rules/likeness.stet`, `rules/chronicle.stet` |
| The ancestor and the tree | `rules/family.stet` |
| Gains and drops | `rules/reforms.stet`, `rules/family.stet` |
| Fresh copies and bare letters | `rules/choices.stet`, `rules/letters.stet` |
| Take back | `rules/taking_back.stet` |
| How far each control reaches | `rules/reach.stet`, `app.stet` |
| The sentence, and frames | `ink/spelling.stet`, `ink/writing.stet`, `ink/frames.stet` |
| Fonts | `font/truetype.tests`, `font/reader.tests` |
| Saving and replacing | `app.stet`, `studio.tests`, `family_file.tests` |
| The fingerprints | `rules/scripts.tests`, `rules/saved_family.json` |
| High contrast | `test/high_contrast.mjs`, at the project's top |
| The example above | `app.tests` |

The page uses Stet's look, data_table, undo, uploads, icons, tabs, menus, dialog, toasts, tooltips
and shortcuts. It leaves out tree_view, which draws an indented outline and not a pedigree with
cousins side by side; zoomable, since a wide tree just scrolls; panes, since the side panel has one
useful width and stacks on a phone; and combobox, since a plain select is enough to pick one of the
parent's letters.
