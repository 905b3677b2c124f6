# Notes

## Open questions about the spec
None.

## Rules that must always hold
1. Nothing goes missing or appears twice: whatever I decide, every box is in one article, or in the
   report with a reason.
2. No story gets another story's ending: unless I join it, a continuation is joined only when a single
   candidate fits its page and cue word. The ends that I've joined still count as candidates.
3. Whatever I decide, a caption, with its title, is never separated from its photograph. A box that I
   make a headline isn't a caption or a title.
4. Repairing a broken word never changes what was written. It only takes out a hyphen, and only to
   make a word that's in my list.
5. A pull quote that I didn't drop is only removed if its finished article has its words, and the last
   word of any name that signs it.
6. No file of mine is ever overwritten or removed. That's any that the command didn't write, or that
   I've changed since.
7. The report points out every pull quote that an article keeps, as possibly a headline.
8. A picture whose caption is sales copy is never published without a warning.
9. A run that succeeds has carried out every decision, whatever their order in the file.
10. No decision silences a warning that's still true.
11. After a run with `--again` succeeds, the articles, index, report and pictures are as a run into a
    new folder would write them.
12. A run that's refused changes nothing in the folder.
13. Unless I decide otherwise, no continuation takes body text that's left of its notice and starts no
    lower.
14. A line of body type that opens with a small "by", after a story's first text, is never a byline,
    even if it's only there because I've placed or joined it.
15. No run removes a picture that the export names from the `--pictures` folder.

## Other rules
An em is the size of the body type, which is the type that most of the issue's text is in.

- **Headlines** are at least 1.25 ems in size and at most 30 words. Of those stacked and lined up, a
  smaller one above is a kicker and those below are decks. A short bold or capital line is a subhead,
  and never opens a story.
- **Text** belongs to the story directly above it, within 2.5 ems, or 8 under a headline. With nothing
  there, it carries on an unfinished sentence higher in its column, or else the story that's level
  with it on the left. Text under two stories is reported. A box that spans columns is read after
  all that's over it in any of them.
- Body text that's left of a continued-from notice, and starts no lower, keeps a headline that's over
  both. Less than half an em lower counts as level. If there's no such headline to give up, and the text
  would still be the continuation's, it's reported.
- A column that starts after a gap, level with a continued-from notice on its left, could be the
  continuation's or the story's above it, even if only that story's headline is. It's reported, unless
  it starts in the middle of a sentence and the story above has ended its own.
- **A byline** is "By" and a name of two or more words, with perhaps a job title on the next line.
  In a headline's size, it's a headline if it's directly under body type, and so is a job title with
  no byline over it.
- After a story's first text or a continued-from notice, a line in body type is a byline only if it
  opens with "By" or "BY" and, with any job title, ends its paragraph. An indent or a blank line has to
  follow it in its box. A line that ends its box only runs on into text with no indent, and only if it's
  indented itself, or stands between a finished sentence and a small letter. A job title in a box of its
  own stays with the byline that's directly over it. A byline that's centered over the columns comes
  before them.
- **A notice** is a whole line or two, at the top or bottom of a box. Its cue is capitalized, and at
  most four words. A bare page number is in the notice's own section. Without the word "page", one
  such as "I-95" has to be in the issue, unless the line opens with "See", "Please" or "Continued".
- A line in capitals, directly over a continued-on notice that prints no cue and in its box, is the cue
  if a continuation on the named page fits it, even one in no story. Otherwise it's text, unless it's all
  else that's in the box. The notice may be full or short, but can't share a line with the text.
- A continued-from notice that ends in a comma, or leaves its parenthesis open, takes in a next line
  such as "Column 1)".
- A full continued-on notice in parentheses may also end the text's last line, or wrap onto it, if it
  opens with "Continued", "Cont'd" or "Cont.". It's read as if it had its own line, and the words
  before it stay in the story. They're its cue only if they could be one, and are all in capitals or
  are all else that's in the box.
- A box that holds only a continued-on notice, full or short, is read as if directly under a column's
  box if it overlaps that box, and ends no more than 2.5 ems above its foot. So no text follows it.
  It's reported if it would then be under two stories, or under a story and a column that's in none.
- **A short notice,** "BRIDGE, Page 2" or "See Page 3" with no closing period, only counts if that
  page has a continued-from notice that fits it, and that no full notice fits, even one in no story.
  Otherwise it's text, as it also is at the end of a caption, or in no story itself. But one in a box
  of its own that could be either of two stories' stays a notice, unless a full one has its ending.
- **A continuation's cue** is in its notice, or before a colon in its headline, though not that of
  "7:30". Otherwise the headline only has to contain the cue. With no notice, it's a candidate if it
  has no byline and its headline gives exactly the cue, and the report points that out.
- If a notice prints no cue, as in "Continued on page 4", the cue or headline over the continuation has
  to share a word with the story's headline. If the continuation prints none either, the two page
  numbers decide. There must still be a single candidate.
- A story whose continuation can't be joined is written, but is marked as incomplete for its readers
  and in the report.
- A story with two different continued-on notices follows neither.
- A notice in a box that's reported or removed still counts as a rival, unless it's off the page.
- Jump headlines and notices count as their article's boxes, but aren't shown on its web page.
- **A caption** is in other type than the body's, within 1.5 ems under its picture, or else beside, on
  or over it. Body type only counts if it spans a picture of several columns, and is otherwise kept
  as the story's text. Pictures that share a caption are placed together. It's at most 120 words,
  unless most are capitalized, and only starts in lower case if it carries on from another box. A
  full notice after its last sentence, or on its last line, is its story's.
- Body type that spans a picture isn't its caption if it's indented. How it ends only matters where the
  first column under it runs on, with no indent, blank line or byline. It then has to end a sentence.
- **A credit** is at most ten words. It mentions a photo, or reads like "Ann Lee/The Courier",
  "Associated Press" or "Courtesy of…", or is a name in type of at most 0.75 em. Under a picture, "By
  Ann Lee" is one if it's that small or heads no story, and a job title alone is the picture's too.
- **A caption's title** in large type begins the caption. It's at most ten words, within 1.5 ems under
  the picture or its credit, and at most an em wider than the pictures that share the caption. All
  that starts directly under it has to be caption or credit, and body type never is. A box that's
  printed right over the caption doesn't count.
- **A photograph** goes with the story that its text runs on from or that it fits best: under the
  headline, set into the text, or making a rectangle with the story. A tie is reported, and so is one
  that stands alone. The first leads the web page, and the others follow the text.
- A picture with no caption may be an advertisement. It's only placed if it's under a headline, is
  inside a box of text or has text running on under it.
- **An advertisement** has a label such as "Paid advertisement", or else is mostly not in body type,
  has no byline or notice, and shows two signs of selling, such as a price and a phone number.
  With a label or a border around it, it's removed on purpose. With neither, it's also in no article,
  but is listed and counted among the boxes that could not be placed, as possibly an advertisement.
- **A label** marks the frame that it's at the top or the foot of, or else what's under it. But one
  that's in no frame belongs to the frame or picture directly over it, if that's within an em, and less
  than half as far as anything under it. A box of text with a border is a frame, and a picture isn't
  directly over a label if its caption is between them.
- A labeled frame that covers over half its page, and holds body type besides the label, is listed with
  its label and all its contents among the boxes that could not be placed, as possibly an advertisement.
- A picture whose caption, with any title and credit, shows those signs stays where it is, since "Bake
  sale" over "Pies are $5" may be news. It's listed to check, by its opening words, as possibly an
  advertisement. Pictures that share a caption are listed once.
- The nameplate, folios, section names, empty boxes and boxes off the page are removed and reported.
- **A folio** is a short line in the top or bottom 6% of a page that gives the page, the paper or the
  date, or is on several pages. One that says more is kept if it's on one page only, and is under a
  picture or runs on in a column. So is a credit under a picture.
- **A section's name** is removed wherever only smaller headlines are directly under it. In the top
  12% of a page, pictures or headlines of any size may be under it, or nothing. But over a
  continuation's deck, it's the jump headline if a full notice for that page gives it as the cue.
- **A headline isn't taken for a pull quote** just because it ends in the period of a capitalized word
  or of one like "a.m.", opens with a quoted title and goes on, or is repeated in the first paragraph
  under it. That takes a new sentence under it, past any picture, deck or subhead, and a story that
  doesn't repeat it elsewhere, on any of its pages.
- **Single marks,** curly or straight, count as double ones if the story repeats the words. If it
  doesn't, the box is read as if the marks showed nothing, since a headline has them too. So is one that
  opens with a quoted title. One that only the first paragraph under it repeats is a headline by the rule
  above, unless it's directly under a larger one.
- **A pull quote** that its article doesn't repeat word for word is kept, after the text. So is one
  that's signed after a dash, in its box or the next, unless the article's text has the name's last
  word before any comma, ignoring case and a final 's. A name is one word, two such as "The mayor", or
  words that end in two capitalized ones, with perhaps a comma and a description. Any other line after
  a dash keeps the quote, or in body type is the story's text. A name of two or more words that ends
  in a period, as "— Jo Park Jr." does, has to be repeated like a speaker who's named outside the marks.
- **Word for word** ignores case and the marks around a word, but not those in it, as in "re-sign" or
  "$2,500". A hyphen at the end of a line may go if the list has neither spelling. The parts around
  an ellipsis have to be in order. "Lee said" may be moved or reworded as "said Ann Lee", but only if
  one paragraph has all that's quoted, and each "said" or "says" in it is Lee's.
- **A hyphen** at the end of a line stays, and is reported, if the list has both spellings or neither.
  A space is only put after it in a pair such as "first- and second-grade", which is reported too.
  A soft hyphen always goes. Case and a final 's are ignored when a word is looked up, but its
  digits aren't, nor is a capital after a small letter at the break, as in "Lee-Ward" or "McDonald".
- A dash or a slash at the end of a line has no space after it unless it has one before it.
- Where boxes tie, as two frames of one size do, the higher one counts first, then the one on the
  left, and then the one whose id sorts first.
- A large initial in a box of its own goes back on the front of its paragraph. "A" or "I" is a word
  by itself before a name, a number or a listed word. If the list has both readings, as for "A new"
  and "Anew", or neither, it's reported, and only has a space after it if the export has one.
- A picture's name is a path inside the `--pictures` folder. One that's missing, or that leads out of
  it or through a link, is reported. Pictures are copied as they are, and not converted.
- index.html is written last, so a folder without one is incomplete.
- A line under "To check" ends with the id of its quote, its picture or the box that prints its
  notice. Any other, such as one about a missing continued-from notice, has the article's first box.
  articles.json has the warnings without these ids.

## Other rules for decisions
- Comments and blank lines may come before the `issue` line, and count in the lines' numbers. An id in
  double quotes ends at the first one that has a space or the line's end after it.
- In `publish`, `place`, `join` and `drop`, naming a large initial names the text that it begins.
- **`headline`** uses all of the box's words. Lines under it become its decks, and a smaller one over it
  is still a kicker. A wider headline over it keeps any other columns. Its story isn't taken for an
  advertisement, but what's in a frame with a label needs `news` too.
- A story that's made by `headline` or `publish` only continues another if I join it, and my headline
  is then a jump headline. A continued-from notice in it still counts as a rival, but a headline that
  only gives a cue no longer does.
- **`news`** brings back the advertisement's frame and label too. Each frame under a shared label is an
  advertisement of its own. The box has to end up in an article, or if it's a frame or a label,
  something that was taken with it does. It doesn't place a picture that has no caption.
- **`publish`** and **`place`** take along a caption's notice, which still counts from the page that
  it's printed on. In a story that they or `join` name, a line that could be a short notice is judged
  again.
- In **`place`**, a subhead or a byline counts as body text, as either box, but is still published as
  what it is, within rule 14. What's placed after a byline follows any of the story's text that's
  printed over that, or in an earlier column if the byline is in body type, or else opens the story.
  `publish` refuses both, and neither decision takes a notice in its own box.
  A short notice that's gone back to being text isn't one, until it's judged again.
- What's placed by a box follows that box to its new story. A picture that's already in the story goes
  after the others, and doesn't change the order of anything else. A page that only has an article's
  picture is listed after those that it runs on.
- A story that's left with neither a headline nor a continued-from notice is reported, unless I join it.
- **`join`** takes only the box that it names from text that's in no story, and `place` can add more. A
  story whose ending it takes is marked as incomplete. An ending that it displaces is reported, or is
  an article again if it has no continued-from notice. The warning that a part has the cue, but no
  continued-from notice, stays after a `join`.
- Moves and joins may show that a doubtful headline is a repeated quote, but never turn a quote into a
  headline.
- **`drop`** changes no join: a dropped notice still leads on, competes or leaves its story incomplete.
  A kicker, a deck, a jump headline or a headline with no story is dropped alone.

## Other rules for `--again`
- Every run lists what it writes in written.json. `--again` refuses a folder in use that has no such
  list, or whose paper or date is spelled in any other way.
- A file of mine stays, unless it's in the way: the run has something else to write under its name, or
  it's one of the command's that I've changed. The run is then refused with exit code 2, and names
  each such file. A link is never followed, and counts as a file of mine.
- A file that's just what the run would write is never in the way. Such a page counts as the
  command's, but a picture of mine stays mine.
- A run that would break rule 15 is refused with exit code 2, and names each such picture. A copy that
  the export no longer names is still removed, and a hard link in another folder counts as another file.
- What I've deleted is written again. Without `--pictures`, those that were copied before are removed.
  So is a folder that held copies, once it's empty.
- A run that failed or was stopped is finished by running it with `--again`, which also removes the
  hidden file that a stopped save leaves. Runs into one folder take turns, if its disk has locks.
- The pictures are read before anything is written, so one that can't be read gives exit code 2.
