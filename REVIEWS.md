# Reviews

## 2027-01-07, of commit b1e790f

Five bugs were found, and none of them is in `--again`.

### What was tried
- About 100 hand-made issues: notices in 20 wordings, text that resembles a notice or a byline, stacked
  headlines, doubled boxes, broken compounds, each decision, and the gaps that are listed last here.
- 2,500 random issues with drawn decisions, in 15,000 successful runs of `--again`. None panicked, each
  article's words were on its page once or in a jump headline, and the decisions' order never mattered.
- `--again` with odd picture names, links, pipes, names that aren't UTF-8, a cut written.json, a copy of
  the folder inside itself, and `--pictures` inside `--out`. No file of the editor's was lost.
- 900 runs killed at a random moment, 30 of them beside two others. The next run always left the folder
  like a new one.
- A page of 1,200 one-line boxes, and 32 pages with 10,240 classifieds. Each took under a second.

### Bugs, worst first
Pages are 630 by 900, and a box is given as its id, then x, y, width and height. Headlines are 18-point
bold Helvetica, and other text is 9-point Times. Bugs 1, 3 and 4 have this as page 1:

    h   20 100 290  22  headline "Bridge to close"
    a   20 126 140 100  "  The council will close it in May.\nSee BRIDGE, page 2"

**1. A story vanishes into another when a continuation is under its headline.** Page 2 has:

    sh  20 100 290  22  headline "School board hires a principal"
    s   20 126 140 200  "By Ann Lee\n  The board hired Jo Park."
    e  170 180 140 140  "BRIDGE, continued from page 1\n  It reopens in the fall."

- Right: two articles, or else a line in the report. The school story has its own headline and byline,
  and by rule 2 no story gets another's ending.
- Seen: `1 article, 0 boxes not placed, 0 removed, 0 to check`. "Bridge to close" is "By Ann Lee", and has
  "The board hired Jo Park." between its two paragraphs. The school's headline is on no page. It's the
  same with a border around `e`, or with `e` at y 126. `headline sh` then gives the school story the
  bridge's ending.

**2. Repairing a hyphenated compound changes it.** The text is `"  She ran the day-to-\nday work."`, and the
word list has `day`, `to` and `today`.

- Right: "day-to-day", perhaps with a warning. By rule 4 a repair never changes what was written, and
  only makes a listed word, which "day-today" isn't.
- Seen: "She ran the day-today work.", with nothing to check. Listing `day-to-day` too avoids it.

**3. Words of a story are taken for a continued-from notice, and are lost.** Page 2 has:

    jh  20 100 290  22  headline "Bridge"
    e   20 126 140 100  "Continued from page 1\n  Lee read the audit."
    f  170 126 140 100  "  From the first page,\nshe said, it was harsh."

- Right: "From the first page, she said, it was harsh." The line is indented, ends in a comma and runs on.
  By rule 1 nothing goes missing.
- Seen: "Lee read the audit. she said, it was harsh.", with nothing to check. The four words are in neither
  the page, the report nor articles.json.
- Also seen: a book review on page 1, whose second column opens that way, is left out whole as a
  "continuation that no article leads to". `headline` brings it back without those words, and with no
  warning.

**4. A story that has lost its whole ending isn't marked as incomplete.** The decision is
`publish e Reopening`, and page 2 has:

    jh  20 100 140  22  headline "Bridge"
    n   20 124 140  10  "Continued from page 1"
    e   20 136 140 100  "  It reopens in the fall."

- Right: the bridge story is marked for its readers and in the report, as it is after `headline jh`. It
  says that it continues, and nothing of it follows.
- Seen: it ends at "in May.", gives "Pages 1, 2", and has no mark and nothing to check. It's the same if
  `place` moves `e` to another story.
- Also seen with no decision, if `e` is at y 190. That box is then reported as having no headline, but the
  story is published as if it were whole.

**5. A picture named `./a.jpg` never shows.** A story's captioned picture has that name, and the folder of
pictures has a.jpg.

- Right: it's copied and shown, since that's a path inside the folder. At the least, the report says that
  the name is at fault.
- Seen: the page has `<img src="about:invalid">`. With `--pictures`, the report says that the picture "isn't
  in the pictures folder". Without that option there's no warning, and putting the file in pictures/, as
  README.md says to, can't help.

### For the owner to decide
Each of these was seen. They follow README.md or NOTES.md, but could hurt.

1. **A pointer to another page marks a whole story as incomplete.** With "See Editorial, page 2" under it,
   readers are told that "The rest of it is missing here." The report lists it, but dropping the line
   leaves the mark, and there's no decision for saying that a story is whole.
2. **A story can get another's ending if a notice isn't recognized.** One ends "the town so. (See COUNCIL,
   page 2)", another has "See COUNCIL, page 2" on its own line, and page 2 has only the first one's ending.
   The second gets it. The only warning is that the first stops in the middle of a sentence.
3. **Words before a notice on the same line are lost.** "sent to the\nFBI. (Continued on page 2)" loses
   "FBI.", and "opposed by\nMayor Lee. Continued on page 2" loses "Mayor Lee." After a `join`, nothing warns.
4. **A caption in body type under a one-column picture is parted from it,** with no warning. It gave "will
   close the Ann Lee at the bridge. bridge in May.", and it stays in the text if the picture is dropped.
5. **`--again` without `--pictures` removes the copied pictures,** and says nothing. The pages still point
   to them, so a folder that's uploaded as it stands has none.
6. **These are also published with no warning:**
   - a pull quote such as "We will all have to drive through Dover.", as the headline of half its story
   - a brief under a small bold head, as part of the story above
   - an advertisement over the words "Joe's Diner. Come hungry.", as a story's photograph
   - the text of a box that's exported twice, under two ids, two times over
7. **These are listed as removed on purpose,** where they're easily missed:
   - a calendar in small type with a price and a phone number, on a page with a border around it
   - a quote that's signed "— Tom Lee", when the story gives the words to Ann Lee
