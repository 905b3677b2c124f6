# Notes

## Open questions about the spec
Should the limits that go against rules 1, 3 and 4 be mended? README.md lists them. A line such as "From
the first page," is lost, a caption that isn't recognized is parted from its photograph, and a repair
can give "day-today" or "manor woman-owned".

## Rules that must always hold
1. Nothing goes missing or appears twice: whatever I decide, every box is in one article, or in the
   report with a reason.
2. No story gets another story's ending: unless I join it, a continuation is joined only when a single
   candidate fits its page and cue word. The ends that I've joined still count as candidates.
3. Whatever I decide, a caption, with its title, is never separated from its photograph. A box that I
   make a headline isn't a caption or a title.
4. Repairing a broken word never changes what was written. It only takes out a hyphen, and only to
   make a word that's in my list.
5. A pull quote that I didn't drop is only removed if its finished article has its words, and the last
   word of any name that signs it.
6. No file of mine is ever overwritten or removed. That's any that the command didn't write, or that
   I've changed since.
7. The report points out every pull quote that an article keeps, as possibly a headline.
8. A picture whose caption is sales copy is never published without a warning.
9. A run that succeeds has carried out every decision, whatever their order in the file.
10. No decision silences a warning that's still true.
11. After a run with `--again` succeeds, the articles, index, report and pictures are as a run into a
    new folder would write them.
12. A run that's refused changes nothing in the folder.
13. Unless I decide otherwise, no continuation takes body text that's left of its notice and starts no
    lower.
14. A line of body type that opens with a small "by", after a story's first text, is never a byline,
    even if it's only there because I've placed or joined it.
15. No run removes a picture that the export names from the `--pictures` folder.

## Other rules for reading an issue
These are the ones that SPEC.md and README.md don't give. An em is the size of the body type.

### Headlines, text and bylines
- **Headlines** are at least 1.25 ems in size and at most 30 words. Of those stacked and lined up, a
  smaller one above is a kicker and those below are decks. A short bold or capital line is a subhead,
  and never opens a story.
- **Text** belongs to the story directly above it, within 2.5 ems, or 8 under a headline. With nothing
  there, it carries on an unfinished sentence higher in its column, or else the story that's level
  with it on the left. Text under two stories is reported. A box that spans columns is read after
  all that's over it in any of them.
- **Text beside a continuation.** The text of rule 13 keeps a headline that's over both it and the
  notice, and is reported if there's none. Less than half an em lower counts as level. A column on the
  notice's right that starts level with it, after a gap, could also be the story's above it, even if
  only that story's headline is there. So it's reported, unless it starts in the middle of a sentence and
  that story has ended its own.
- **A byline** is "By" and a name of two or more words, with perhaps a job title on the next line or in
  a box directly under it. In a headline's size, it's a headline if it's directly under body type, and
  so is a job title with no byline over it. One that's centered over the columns comes before them.
- **A byline in body type,** after a story's first text or a continued-from notice, has to open with
  "By" or "BY" and, with any job title, end its paragraph. An indent or a blank line has to follow it in
  its box. A line that ends its box only runs on into text with no indent, and only if it's indented
  itself, or stands between a finished sentence and a small letter.
- **Where boxes tie,** as two frames of one size do, the higher one counts first, then the one on the
  left, and then the one whose id sorts first.

### Notices and continuations
- **A notice** is a whole line or two, at the top or bottom of a box. Its cue is capitalized, and at
  most four words. A bare page number is in the notice's own section. Without the word "page", one
  such as "I-95" has to be in the issue, unless the line opens with "See", "Please" or "Continued". One
  that may end the text's last line may also wrap onto it.
- **A cue line,** in capitals directly over a continued-on notice that prints no cue, counts if a
  continuation fits it, even one in no story, or if it's all else that's in the box. The notice may be
  full or short, but can't share a line with the text.
- **A notice that's laid over a column's foot,** full or short, is read as if it were directly under
  that, so no text follows it. It's reported if it's also on a column that's in no story.
- **A short notice** is text if it's in no story. But one in a box of its own that could be either of
  two stories' stays a notice, unless a full one has its ending.
- **A story whose continuation can't be joined** is still written, and tells its readers that it's
  incomplete.
- **A notice that's in no story,** because its box is reported or removed, still counts as a rival,
  unless it's off the page.
- **A continuation's cue** is in its notice, or before a colon in its headline, though not that of
  "7:30". Otherwise the headline only has to contain the cue. With no notice, it's a candidate if it
  has no byline and its headline gives exactly the cue, and the report points that out.
- **If a notice prints no cue,** as in "Continued on page 4", the cue or headline over the continuation
  has to share a word with the story's headline. If the continuation prints none either, the two page
  numbers decide.
- **Jump headlines and notices** count as their article's boxes, but aren't shown on its web page.

### Pictures
- **A caption** is in other type than the body's, within 1.5 ems under its picture, or else beside, on
  or over it. Pictures that share a caption are placed together, and get one warning. It only starts in
  lower case if it carries on from another box. A full notice after its last sentence, or on its last
  line, is its story's.
- **A credit** is at most ten words. It mentions a photo, or reads like "Ann Lee/The Courier",
  "Associated Press" or "Courtesy of…", or is a name in type of at most 0.75 em. Under a picture, "By
  Ann Lee" is one if it's that small or heads no story.
- **A caption's title** in large type begins the caption. It's within 1.5 ems under the picture or its
  credit, and at most an em wider than the pictures that share the caption. All that starts directly
  under it has to be caption or credit, apart from a box that's printed right over the caption.
- **A photograph** goes with the story that its text runs on from or that it fits best: under the
  headline, set into the text, or making a rectangle with the story. A tie is reported, and so is one
  that stands alone. The first leads the web page, and the others follow the text.
- **A picture with no caption** may be an advertisement. It's only placed if it's under a headline, is
  inside a box of text or has text running on under it.
- **A picture's name** is a path inside the `--pictures` folder. One that's missing, or that leads out of
  it or through a link, is reported. Pictures aren't converted.

### What's removed
- **An advertisement** has a label such as "Paid advertisement", or else is mostly not in body type,
  has no byline or notice, and shows two signs of selling. For rule 8, a caption's title and credit
  count toward those signs.
- **A label** marks the frame that it's at the top or the foot of, or a frame or picture that it's close
  under, or else what's under it. A box of text with a border is a frame. Where a frame's body type
  matters, the label's own doesn't count.
- **The nameplate,** empty boxes and boxes off the page are removed and reported.
- **A folio** is a short line in the top or bottom 6% of a page that gives the page, the paper or the
  date, or is on several pages. It's removed, but one that says more is kept if it's on one page only,
  and is under a picture or runs on in a column. So is a credit under a picture.
- **A section's name** is removed wherever only smaller headlines are directly under it. In the top
  12% of a page, pictures or headlines of any size may be under it, or nothing. But over a
  continuation's deck, it's the jump headline if a full notice for that page gives it as the cue.

### Pull quotes
- **A headline isn't taken for a pull quote** just because it ends in the period of a capitalized word
  or of one like "a.m.", opens with a quoted title and goes on, or is repeated in the first paragraph
  under it. That takes a new sentence under it, past any picture, deck or subhead, and a story that
  doesn't repeat it elsewhere, on any of its pages.
- **Single marks,** curly or straight, count as double ones if the story repeats the words, unless
  they're around an opening title. Otherwise they show nothing, since a headline has them too.
- **A pull quote** that its article doesn't repeat word for word is kept, after the text. That ignores
  case and the marks around a word, but not those in it, as in "re-sign" or "$2,500". A hyphen at the
  end of a line may go if the list has neither spelling. "Lee said" may be moved or reworded as "said
  Ann Lee", but only if one paragraph has all that's quoted, and each "said" or "says" in it is Lee's.
- **A signature** follows a dash, in the quote's box or the next. Its name is one word, two such as "The
  mayor", or words that end in two capitalized ones, with perhaps a comma and a description. Rule 5 goes
  by the last word before any comma, ignoring case. Any other line after a dash keeps the quote, or in
  body type is the story's text.

### Words
- **A hyphen** at the end of a line stays, and is reported, if the list has both spellings or neither.
  A soft hyphen always goes. Case and a final 's are ignored when a word is looked up, but its digits
  aren't, nor is a capital after a small letter at the break, as in "Lee-Ward" or "McDonald".
- **A dash or a slash** at the end of a line has no space after it unless it has one before it.
- **A large initial** in a box of its own goes back on the front of its paragraph. "A" or "I" is a word
  by itself before a name, a number or a listed word. If the list has both readings or neither, it only
  has a space after it if the export has one.

## Other rules for decisions
- Comments and blank lines may come before the `issue` line, and count in the lines' numbers. An id in
  double quotes ends at the first one that has a space or the line's end after it.
- In `publish`, `place`, `join` and `drop`, naming a large initial names the text that it begins.
- **`headline`** uses all of the box's words. Lines under it become its decks, and a smaller one over it
  is a kicker. A wider headline over it keeps any other columns. Its story isn't taken for an
  advertisement, but what's in a frame with a label needs `news` too.
- A story that's made by `headline` or `publish` only continues another if I join it. A continued-from
  notice in it counts as a rival, but a headline that only gives a cue doesn't.
- **`news`** brings back the advertisement's frame too. Each frame under a shared label is an
  advertisement of its own. The box has to end up in an article, or if it's a frame or a label,
  something that was taken with it does.
- **`publish`** and **`place`** take along a caption's notice, which counts from the page that it's
  printed on. Neither takes a notice in its own box, and `publish` refuses a subhead or a byline. A
  short notice that's gone back to being text is moved as text, and is judged again in any story that
  these two or `join` name.
- What's placed by a box follows that box to its new story. Text that's placed after a byline follows
  any of the story's text that's printed over that, or in an earlier column if the byline is in body
  type, or else opens the story. Placing a picture in its own story only changes the order of the
  pictures. A page that only has an article's picture is listed after those that it runs on.
- A story that's left with neither a headline nor a continued-from notice is reported, unless I join it.
- **`join`** takes only the box that it names from text that's in no story, and `place` can add more. A
  story whose ending it takes is marked as incomplete. An ending that it displaces is reported, or is
  an article again if it has no continued-from notice.
- Moves and joins may show that a doubtful headline is a repeated quote, but never turn a quote into a
  headline.
- **`drop`** changes no join, so a dropped notice leads on or competes as it did. A kicker, a deck, a
  jump headline or a headline with no story is dropped alone.

## Other rules for the folder
- index.html is written last, so a folder without one is incomplete. Runs into one folder take turns, if
  its disk has locks.
- The pictures are read before anything is written, so one that can't be read gives exit code 2.
- A line under "To check" ends with the id of its quote, its picture or the box that prints its notice.
  Any other has the article's first box. articles.json has the warnings without these ids.
- With `--again`, the paper and the date have to be spelled just as in written.json. What I've deleted is
  written again, and a folder that held copied pictures is removed once it's empty.
- For rule 6, a link is a file of mine, and is never followed. A file that's just what the run would
  write never stops it, and such a page counts as the command's. For rule 15, a hard link in another
  folder is another file.
