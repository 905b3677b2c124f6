# Reviews

## 2027-01-07, of commit b1e790f

Five bugs were found, and none of them is in `--again`.

### What was tried
- About 100 hand-made issues: notices in 20 wordings, text that resembles a notice or a byline, stacked
  headlines, doubled boxes, broken compounds, each decision, and the gaps that are listed last here.
- 2,500 random issues with drawn decisions, in 15,000 successful runs of `--again`. None panicked, each
  article's words were on its page once or in a jump headline, and the decisions' order never mattered.
- `--again` with odd picture names, links, pipes, names that aren't UTF-8, a cut written.json, a copy of
  the folder inside itself, and `--pictures` inside `--out`. No file of the editor's was lost.
- 900 runs killed at a random moment, 30 of them beside two others. The next run always left the folder
  like a new one.
- A page of 1,200 one-line boxes, and 32 pages with 10,240 classifieds. Each took under a second.

### Bugs, worst first
Pages are 630 by 900, and a box is given as its id, then x, y, width and height. Headlines are 18-point
bold Helvetica, and other text is 9-point Times. Bugs 1, 3 and 4 have this as page 1:

    h   20 100 290  22  headline "Bridge to close"
    a   20 126 140 100  "  The council will close it in May.\nSee BRIDGE, page 2"

**1. A story vanishes into another when a continuation is under its headline.** Page 2 has:

    sh  20 100 290  22  headline "School board hires a principal"
    s   20 126 140 200  "By Ann Lee\n  The board hired Jo Park."
    e  170 180 140 140  "BRIDGE, continued from page 1\n  It reopens in the fall."

- Right: two articles, or else a line in the report. The school story has its own headline and byline,
  and by rule 2 no story gets another's ending.
- Seen: `1 article, 0 boxes not placed, 0 removed, 0 to check`. "Bridge to close" is "By Ann Lee", and has
  "The board hired Jo Park." between its two paragraphs. The school's headline is on no page. It's the
  same with a border around `e`, or with `e` at y 126. `headline sh` then gives the school story the
  bridge's ending.

**2. Repairing a hyphenated compound changes it.** The text is `"  She ran the day-to-\nday work."`, and the
word list has `day`, `to` and `today`.

- Right: "day-to-day", perhaps with a warning. By rule 4 a repair never changes what was written, and
  only makes a listed word, which "day-today" isn't.
- Seen: "She ran the day-today work.", with nothing to check. Listing `day-to-day` too avoids it.

**3. Words of a story are taken for a continued-from notice, and are lost.** Page 2 has:

    jh  20 100 290  22  headline "Bridge"
    e   20 126 140 100  "Continued from page 1\n  Lee read the audit."
    f  170 126 140 100  "  From the first page,\nshe said, it was harsh."

- Right: "From the first page, she said, it was harsh." The line is indented, ends in a comma and runs on.
  By rule 1 nothing goes missing.
- Seen: "Lee read the audit. she said, it was harsh.", with nothing to check. The four words are in neither
  the page, the report nor articles.json.
- Also seen: a book review on page 1, whose second column opens that way, is left out whole as a
  "continuation that no article leads to". `headline` brings it back without those words, and with no
  warning.

**4. A story that has lost its whole ending isn't marked as incomplete.** The decision is
`publish e Reopening`, and page 2 has:

    jh  20 100 140  22  headline "Bridge"
    n   20 124 140  10  "Continued from page 1"
    e   20 136 140 100  "  It reopens in the fall."

- Right: the bridge story is marked for its readers and in the report, as it is after `headline jh`. It
  says that it continues, and nothing of it follows.
- Seen: it ends at "in May.", gives "Pages 1, 2", and has no mark and nothing to check. It's the same if
  `place` moves `e` to another story.
- Also seen with no decision, if `e` is at y 190. That box is then reported as having no headline, but the
  story is published as if it were whole.

**5. A picture named `./a.jpg` never shows.** A story's captioned picture has that name, and the folder of
pictures has a.jpg.

- Right: it's copied and shown, since that's a path inside the folder. At the least, the report says that
  the name is at fault.
- Seen: the page has `<img src="about:invalid">`. With `--pictures`, the report says that the picture "isn't
  in the pictures folder". Without that option there's no warning, and putting the file in pictures/, as
  README.md says to, can't help.

### For the owner to decide
Each of these was seen. They follow README.md or NOTES.md, but could hurt.

1. **A pointer to another page marks a whole story as incomplete.** With "See Editorial, page 2" under it,
   readers are told that "The rest of it is missing here." The report lists it, but dropping the line
   leaves the mark, and there's no decision for saying that a story is whole.
2. **A story can get another's ending if a notice isn't recognized.** One ends "the town so. (See COUNCIL,
   page 2)", another has "See COUNCIL, page 2" on its own line, and page 2 has only the first one's ending.
   The second gets it. The only warning is that the first stops in the middle of a sentence.
3. **Words before a notice on the same line are lost.** "sent to the\nFBI. (Continued on page 2)" loses
   "FBI.", and "opposed by\nMayor Lee. Continued on page 2" loses "Mayor Lee." After a `join`, nothing warns.
4. **A caption in body type under a one-column picture is parted from it,** with no warning. It gave "will
   close the Ann Lee at the bridge. bridge in May.", and it stays in the text if the picture is dropped.
5. **`--again` without `--pictures` removes the copied pictures,** and says nothing. The pages still point
   to them, so a folder that's uploaded as it stands has none.
6. **These are also published with no warning:**
   - a pull quote such as "We will all have to drive through Dover.", as the headline of half its story
   - a brief under a small bold head, as part of the story above
   - an advertisement over the words "Joe's Diner. Come hungry.", as a story's photograph
   - the text of a box that's exported twice, under two ids, two times over
7. **These are listed as removed on purpose,** where they're easily missed:
   - a calendar in small type with a price and a phone number, on a page with a border around it
   - a quote that's signed "— Tom Lee", when the story gives the words to Ann Lee

## 2027-01-07, a second review, of commit f16af54

Ten more bugs were found. The code hasn't changed since the review above, so its five are still open.

### What was tried
- About 80 hand-made issues, where that review didn't look: words at the top of a later column, where an
  advertisement and its label stand, captions, folios, large initials and cues on a line of their own.
- A piped export, a cut one, articles.json as the export, CRLF and UTF-16 files, and lengths of 0 and
  1e308. Each was read or plainly refused, and none panicked.
- 9,600 bordered boxes, 2,880 captioned portraits, 2,048 headlines that end in "St.", an index of 60
  lines and a list of 700,000 words. Each took a second or less.
- `--again` wasn't tried again.

### Bugs, worst first
Boxes and type are given as above, and "small" is 8-point Helvetica. Each issue also has a last page with
an ordinary story of 190 words, so that 9-point Times is the body type. Some bugs use these boxes:

    H   20 100 290  22  headline "Bridge to close"
    A   20 126 140 100  "  The council will close it in May, the town engineer said on Monday."

**1. A column that opens with "by" and a name loses those words to the byline.** Page 1 has H and:

    a   20 126 140 100  "  The plan was opposed"
    b  170 126 140 100  "by Mayor Ann Lee.\n  Work starts in May."

- Right: "The plan was opposed by Mayor Ann Lee.", and no byline. The line ends the sentence before it.
- Seen: the story is "by Mayor Ann Lee.", and its first paragraph is "The plan was opposed". There's
  nothing to check. It's the same under a continued-from notice.
- Also seen: "  It was inspected" before "by the State Highway\nDepartment in March." gives the byline "by
  the State Highway", and the text "It was inspected Department in March."

**2. A label under an advertisement removes the next story, and the advertisement is published.**

    f   20 100 290 150  a ruled frame
    ah  30 110 270  22  headline "Vote for Cruz"
    at  30 136 270  40  small "He will cut your taxes."
    l   20 252 290   8  small "Paid advertisement"
    h   20 272 290  22  headline "Bridge to close"
    a   20 298 140 100  "By Ann Lee\n  It closes in May."

- Right: the bridge story is published and the advertisement isn't, or else both are for the editor to
  check. The label is 2 points from the frame and 12 from the story, which has a byline.
- Seen: "Vote for Cruz" is an article, with no label. The bridge story is removed on purpose, as an
  advertisement. The summary has `0 boxes not placed` and `0 to check`.
- Also seen: a page has a border at 10 60 610 780, a picture at 320 670 290 150, and "Advertisement" under
  that at y 824. Every story on the page is removed on purpose, even with a byline.

**3. A story gets another's ending when the cue is on the line over its notice.** Pages 1 and 2 have:

    h   20 100 290  22  headline "Council to close span"
    a   20 126 140 100  "  It will close in May.\nBRIDGE\nContinued on page 2"
    m  320 100 290  22  headline "Mayor quits"
    b  320 126 140 100  "  Lee quit on Monday.\nCOUNCIL\nContinued on page 2"

    e   20 100 140 100  "BRIDGE, continued from page 1\n  It reopens in the fall."
    f  320 100 140 100  "COUNCIL, continued from page 1\n  She gave no reason."

- Right: each gets the ending with its own cue, as it does with "BRIDGE, Continued on page 2". A notice
  may be two lines, and by rule 2 the cue has to fit.
- Seen: the first story reads "It will close in May. BRIDGE" and then "She gave no reason.", and has no
  warning. The mayor's story is marked as incomplete, and `e` is reported.
- Also seen, where the join is right: "will close the BRIDGE span in May.", with nothing to check. A
  continuation that opens "(Continued from Page 1,\nColumn 1)" likewise gives "close the Column 1) span".

**4. An advertisement under a story is published as that story's text.** Page 1 has H, A and:

    n   20 236 140  12  small and bold "Joe's Plumbing"
    ad  20 250 140  40  small "Free estimates. Call 555-0134."

- Right: it's listed as possibly an advertisement, as `ad` is when it's directly under A. It isn't in body
  type and has two signs of selling, which is the rule in NOTES.md.
- Seen: the story ends with the subhead "Joe's Plumbing" and the offer, with nothing to check.
- Also seen: `ad` alone, in bold Times, is run into the story's last paragraph.

**5. A framed advertisement that says "By Appointment Only" is published as an article.**

    f   20 400 290 150  a ruled frame
    ah  30 410 270  22  headline "Joe's Barber Shop"
    at  30 436 270  40  small "Haircuts $5. Call 555-0134."
    ap  30 480 270  12  small "By Appointment Only"

- Right: it's removed, as it is without `ap`, or at least listed to check. It has a frame, a price and a
  phone number, and no body type.
- Seen: it has a page of its own and is in the index, with `ap` as its byline and nothing to check. It's
  the same with "Friendly Staff".

**6. A caption is parted from its photograph because of its wording.** Page 1 has H, A at y 300, and:

    p   20 126 290 150  a picture
    c   20 280 290  12  "Geese land on the pond. (Staff photo)"

- Right: `c` is the caption, as it is without "(Staff photo)". It spans a picture of two columns, so by
  NOTES.md its body type counts, and by rule 3 it stays with the picture.
- Seen: the picture has no caption, and `c` is the story's first paragraph, with nothing to check. After
  `publish p Spring` they're in different articles. "Crews work on Main St." and "The bridge in 1937" are
  also published as the first paragraph.
- Also seen: the small caption "Volume 1, No. 1 came out in 1887." is removed as a folio, though it's far
  from the margins. The picture is published without it, and A is left out as having no headline.

**7. A subhead becomes the caption of an advertisement beside it.** Page 1 has H at width 140, A, and:

    s   20 230 140  12  bold "Detour planned"
    b   20 246 140 100  "  Cars will go through Dover."
    ad 170 100 290 246  a picture

- Right: the subhead stays between the column's two paragraphs. The picture is reported as having no
  caption, as it is beside a column with no subhead.
- Seen: the advertisement leads the article, captioned "Detour planned", with nothing to check. `drop ad`
  drops the subhead too.

**8. A folio in 12-point type is taken for a headline.** Page 1 has H and A, and page 2 has:

    fo  20  30 590  14  12-point Helvetica "Page 2  The Millbrook Courier  March 12, 1987"
    sh  20  60 290  22  headline "School hires"
    s   20  86 140 100  "  It hired Jo Park."

- Right: it's removed, as it is at 9 points. It's a short line in the top 6% that gives the page, the
  paper and the date, which is the rule in NOTES.md.
- Seen: it's published as the school story's kicker, with nothing to check.
- Also seen: if two continuations with no headlines are under it, at y 60, neither is joined. Both stories
  are marked as incomplete, though each has a single candidate.

**9. A large initial is put in front of the byline.** Page 1 has H and:

    a   20 126 140 100  "By Ann Lee\nhe council will close it."
    i   20 138  20  28  30-point "T"

- Right: the byline "By Ann Lee", and "The council will close it." An initial goes on its paragraph.
- Seen: "TBy Ann Lee he council will close it.", with no byline and nothing to check.

**10. A hyphen before "and" or "or" is closed up with no warning.** The text has `"9-\nand 10-year-olds"`
and `"man-\nor woman-owned"`, and the word list has `manor`.

- Right: "9- and 10-year-olds" and "man- or woman-owned", both listed to check. README.md says so of a
  hyphen over "and" or "or" with another compound next, and by rule 4 a repair changes nothing written.
- Seen: "9-and 10-year-olds" and "manor woman-owned", with nothing to check.

### For the owner to decide
Each of these was seen. They follow README.md or NOTES.md, but could hurt.

1. **One shared word can give a story another's ending, if no cue is printed.** "Council passes budget"
   and "Bridge to close" are both "Continued on page 2", under "Taxes will rise" and "Span worries council".
   The budget story gets the bridge's ending, and has no warning. Only the other story is marked.
2. **Legal notices can change how the whole issue is read.** If most of its text is an 8-point list in
   another font, that's the body type. Two short columns of a story then became their picture's caption,
   with no warning, and a brief with a price and an address was left out as possibly an advertisement.
3. **These are also published with no warning:**
   - a nameplate that isn't the export's name for the paper, as the lead story's headline. "THE COURIER"
     headed the story, and its own headline became a deck.
   - a divider such as "* * *" in 12-point type, as the headline of the rest of its story
   - a boxed item with no headline, inside the sentence that it interrupts: "will close the Correction:
     Ann Lee was not arrested. bridge in May."
   - the name under a removed pull quote, if it has no dash: "will close the Mayor Ann Lee bridge in May."
   - "A dam Lee" for a large "A" before "dam Lee", if the list has "dam" and not "Adam"
   - "QWhen do I prune roses?", for an advice column's large "Q"
4. **"Back page" is the issue's last page, and not the section's.** A story on A1 that ends on A2, its
   section's last page, is left incomplete, and readers are told that it continued on B1. It's reported.
