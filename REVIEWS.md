# Reviews

## 2027-01-08, of d061db6

I drove the built page in Chromium. I tried leaving off the marks of all 18 marked letters, gains
and drops that lapse, double clicks, the pad, odd names and sounds, an empty alphabet, a phone's
width, two tabs, full storage, a save cut short, and files that were cut, doubled or nested. 900
random actions gave no error, and the sentences were the same after each reload and reopened file.
48 letters with 24 daughters of 20 generations in a line took under two seconds a step. From 25
generated families, 81 fonts all loaded in Chromium, and HarfBuzz wrote 3,664 words with them as the
page does, but for question 5 below. The sentence pictures matched the page too.

Each case starts from the example.

### One bug

**A choice to leave off marks outlives its gain, if it was made in a descendant.**

- Input: River Hand gains "ch" from c. In Isle Round, pick "ch" and press *Leave off marks*. In
  River Hand, take back the gain, and then gain "ch" from e. A reload in between changes nothing.
- Right answer: Isle Round's new "ch" has its mark, and offers *Leave off marks*. README.md and the
  ticket both say that the choice "goes when its gain is taken back", and this is another letter.
- What happened: "ch" is marked in River Hand and Court Veshti, but bare in Isle Round, whose button
  says *Put marks back*. Gaining it from c again does the same. While the gain is gone, no control
  shows or clears the choice.
- A *Copy again* in Isle Round passes to the new letter in the same way.

### For the owner to decide

1. **Should marks that are still needed come off?** *Leave off marks* is refused for 11 of the 18
   marked letters, and the ticket made no exception. README.md asks this too.
2. **Should a card say when that choice lapses?** Leave off the marks of Skarn Runes' l, pick a, and
   set its generations to 3. The l is marked again, and nothing says so until it's picked, so she
   could print it unawares. With l and s both bare, 5 of 30 presses of *Try other scribes* brought
   back a mark.
3. **Should *New letters* ask first?** It replaces every hand-drawn letter at one click, with only a
   toast. Draw an a, press it and reload, and the drawing is gone for good. It's beside *Family*,
   whose commands do ask.
4. **Should a double click on *Take back* remove two?** River Hand gains "ch", "th" and "sh". Double
   click the first *Take back*, and only "sh" is left, with no notice. Undo brings them back.
5. **Should a font cover accents beyond U+017F?** The page writes "ǰ" as j and "ș" as s. Unless it's
   in a sound, "ǰ" has no letter in the font. README.md gives this limit, but the page doesn't.
6. **Should a letter for an accent alone be written?** Add a letter for the combining acute, U+0301,
   as for a tone. "q́" is written with it, but "má" is the same as "ma", and nothing is listed as left
   out.
7. **Should the tool previews show a script's own marks?** They show only inherited ones. Skarn
   Runes' selected Knife tile has l without its dot, as if that were left off, and z with one dot of
   its two.

### What's called proved

In a scratch copy, `stet prove` passed with all four of these slips made. None is in the program,
and README.md now calls those parts only tested.

- `open_family` replaces the writer's work unasked, by passing the example as the open family.
- `change` starts every edit from the example, and so throws away all her other changes.
- `select_letter` shows a family that was never saved, by setting `scripts` itself.
- `Branch.bare_places` ignores the choice for every gained letter.

## 2027-01-08, of b9627d8

The code is as it was for the review above, so I looked elsewhere. In Chromium I tried hand-drawn
rings, dots and ticks under habits, touch, strokes that leave the pad, the keys for undo, typing
with an input method, pasted text, sorting the chart and changing the tree under it, markup and
control characters in the downloaded chart, a file with a byte order mark, the Back button, blocked
storage, a refused download, dark mode and high contrast. With 48 letters and 24 daughters in a
line, opening any panel, typing a name or moving the replay took about a second at most.

In scratch tests, none of 27,300 invented letters in 150 random families wore away, and every
script made a font. Each character from U+0021 to U+1EFFF that *Add letter* takes, alone or with
some accents, could be written and passed a file's check on sounds.

Each case starts from the example.

### Two bugs

**1. A letter that wears away isn't reported if its script hangs from a line or stands on one.**

- Input: clear Old Aru's i, and draw one upright tick in the middle, 7% of the square's height. The
  pad warns that it wears away in Temple Aru, whose caption says "Worn away: i". Now give Temple Aru
  the habit *Hang letters from a line*, and type "kin kn".
- Right answer: both warnings stay, since the tick still shrinks to a point and leaves no ink.
  README.md says of such a letter that "the pad and the script's caption say so".
- What happened: both warnings go. All that's left of the i is a short piece of the line that every
  letter hangs from, so "kin" reads as "kn", a little wider.
- *Link letters along the foot* silences the warnings too. The letter in question 1 below also
  vanishes into the line unreported.

**2. In a dark high-contrast theme, the selected letter can't be seen.**

- Input: turn on forced colors with a dark scheme, as Windows' contrast themes do. I used Chromium's
  emulation of that. Open the chart, and pick River Hand's b.
- Right answer: the letter shows, as all the others do.
- What happened: it's black on black, in the chart and in the script's panel. The tree's lines all
  but vanish too, except those that lead to the selected script.

### For the owner to decide

1. **Should a full-size letter made of dots survive?** Draw i as three rings, each 7% of the square
   across, in a triangle that reaches both guide lines. It's gone from Temple Aru after one
   generation at 0% haste. The pad says "draw it larger", though only its dots are small. README.md
   gives this limit just for a letter under about a tenth of the square.
2. **Should the notice of a failed save come back?** With storage full, add a daughter, and dismiss
   "Your changes couldn't be saved on this device". Add three more, and nothing is said. After a
   reload, all four are gone. With storage blocked, the notice also comes only once.
3. **Should *Save to a file and replace* wait until she has the file?** With the browser set to
   refuse downloads, it replaces the family all the same, and after a reload her work is gone.
4. **Should ’ count as '?** Add the sound "k'", and paste "k’a", as a word processor would have it.
   That sound isn't used, and ’ is listed as left out.
5. **Should a dash part two words?** "ink—outlives" is written as one word of 11 letters, with the
   dash listed as left out.
6. **Should the page say that a sentence was cut?** Paste 300 characters, and the first 200 are kept
   and written. Neither the page nor README.md gives that limit.
