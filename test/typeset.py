#!/usr/bin/env python3
"""Typesets issues from made-up stories, and checks that $PROGRAM gets the same stories back.

The boxes are shuffled and a little out of line, as in a real export. The last issue is far larger
than any weekly.
"""
import json
import os
import pathlib
import random
import subprocess
import time

WORDS = """the a of and to in for on council bridge meeting residents budget library harvest
highway committee volunteers yesterday approved neighbors township building question river school
morning winter proposal firefighters students market county repairs evening""".split()
COLUMNS, PITCH, GUTTER, LEADING, LINE_CHARS, BAND = 5, 150, 10, 11, 32, 350
BODY = {"font": "Times", "size": 9}
BOLD = {"font": "Helvetica", "size": 9, "bold": True}
HEADLINE = {"font": "Helvetica", "size": 24, "bold": True}
CAPTION = {"font": "Helvetica", "size": 8, "italic": True}
TITLE = {"font": "Helvetica", "size": 12, "bold": True}
SECTION = {"font": "Helvetica", "size": 30, "bold": True}
QUOTE = {"font": "Times", "size": 14, "italic": True}


def phrase(rng, count):
    return " ".join(rng.choices(WORDS, k=count)).capitalize()


def write_text(rng, line_count):
    """Returns paragraphs, and the lines that they're printed as."""
    paragraphs, lines = [], []
    while len(lines) < line_count:
        words = " ".join(phrase(rng, rng.randint(6, 14)) + "." for _ in range(2)).split()
        lines.append("  " + words[0])
        used = 1
        while used < len(words) and len(lines) < line_count:
            word, room = words[used], LINE_CHARS - len(lines[-1]) - 1
            if len(word) <= room:
                lines[-1] += " " + word
            elif room >= 4 and len(word) - room >= 3:
                lines[-1] += " " + word[:room - 1] + "-"
                lines.append(word[room - 1:])
            else:
                lines.append(word)
            used += 1
        stop = "" if lines[-1].endswith(".") else "."
        lines[-1] += stop
        paragraphs.append(" ".join(words[:used]) + stop)
    return paragraphs, lines


class Story:
    def __init__(self, rng, cue):
        wording = rng.choice(["{}", "{}", "{} on Elm St.", "{} at 7 p.m.", "“Annie” {} Jr."])
        self.cue, self.headline, self.bylines = cue, wording.format(phrase(rng, 5)), []
        self.pages, self.figures, self.columns, self.quotes, self.boxes = [], [], [], [], []
        self.heads = []


class Issue:
    def __init__(self, seed, page_count):
        self.rng = random.Random(seed)
        self.pages, self.stories, self.waiting, self.removed = [], [], [], {}
        self.box_count = 0
        for number in range(1, page_count + 1):
            self.set_page(number, number == page_count)
        for story in self.stories:
            self.pour(story)

    def box(self, column, span, top, height, **fields):
        self.box_count += 1
        x, y = (value + self.rng.uniform(-0.8, 0.8) for value in (20 + column * PITCH, top))
        box = {"id": f"b{self.box_count}", "x": x, "y": y, "width": span * PITCH - GUTTER,
               "height": height, **fields}
        self.pages[-1]["boxes"].append(box)
        return box

    def add(self, story, *place, **fields):
        story.boxes.append(self.box(*place, **fields))
        return story.boxes[-1]

    def add_removed(self, reason, *place, **fields):
        box = self.box(*place, **fields)
        self.removed[box["id"]] = reason
        return box

    def set_page(self, number, is_last):
        self.pages.append({"page": number, "width": 790, "height": 1200, "boxes": []})
        self.add_removed("furniture", 0, 5, 40, 12, text=f"Page {number}, The Courier", **CAPTION)
        places = []
        for top in (60, 60 + BAND, 60 + 2 * BAND):
            split = self.rng.randint(1, COLUMNS)
            places += [(0, split, top)] + [(split, COLUMNS - split, top)] * (split < COLUMNS)
        self.rng.shuffle(places)

        # A page has at least three places, so there's room for the two stories that may be due.
        due, self.waiting = self.waiting, []
        for place in places:
            if due:
                self.set_story(*due.pop(), *place, may_jump=not is_last)
            elif self.rng.random() < 0.2:
                self.set_advert(*place)
            else:
                cue = "CUE" + "".join(chr(65 + int(digit)) for digit in str(len(self.stories)))
                self.stories.append(Story(self.rng, cue))
                self.set_story(self.stories[-1], None, *place, may_jump=not is_last)
        self.rng.shuffle(self.pages[-1]["boxes"])

    def set_advert(self, left, span, top):
        self.add_removed("advertisement", left, span, top, BAND - 18, text="", border=True)
        self.add_removed("advertisement", left, span, top + 5, 30, text="Spring sale", **HEADLINE)
        self.add_removed("advertisement", left, span, top + 40, 200, picture="mower.jpg")
        self.add_removed("advertisement", left, span, top + 245, 40,
                         text="Mowers from $99\nCall 555-0134", font="Futura", size=10)

    def set_figure(self, story, left, span, top, may_have_title=True):
        name, caption = f"p{self.box_count}.jpg", phrase(self.rng, 8) + "."
        title = phrase(self.rng, 3) if may_have_title and self.rng.random() < 0.3 else ""
        self.add(story, left, span, top, 72 if title else 90, picture=name,
                 border=self.rng.random() < 0.5)
        if title:
            self.add(story, left, span, top + 75, 15, text=title, **TITLE)
        self.add(story, left, span, top + 93, 20, text=caption, **CAPTION)
        caption = f"{title} {caption}".strip()
        story.figures.append({"pictures": [name], "caption": caption, "credit": ""})

    def set_story(self, story, from_page, left, span, top, may_jump):
        rng, number, bottom = self.rng, len(self.pages), top + BAND - 18
        story.pages.append(str(number))
        picture = rng.choice(["none", "none", "over", "under", "corner", "beside"])
        if picture == "over":
            self.set_figure(story, left, span, top)
            top += 117
        elif picture == "beside" and span > 1 and (left == 0) != (left + span == COLUMNS):
            # It's at the page's edge, where no other story flanks it.
            self.set_figure(story, 0 if left == 0 else COLUMNS - 1, 1, top, may_have_title=False)
            story.boxes[-2]["height"] = bottom - top - 23
            story.boxes[-1]["y"] = bottom - 20
            left, span = left + (left == 0), span - 1
        elif picture == "none" and rng.random() < 0.2:
            self.add_removed("furniture", left, span, top, 30, text="Local news", **SECTION)
            top += 34

        title = f"{story.cue}: {phrase(rng, 3)}" if from_page else story.headline
        story.heads.append(self.add(story, left, span, top, 28, text=title, **HEADLINE))
        tops, bottoms = [top + 32] * span, [bottom] * span
        if from_page:
            self.add(story, left, 1, tops[0], 11, text=f"Continued from page {from_page}", **BOLD)
            tops[0] += 14
        elif rng.random() < 0.7:
            story.bylines.append("By Ann Lee")
            self.add(story, left, 1, tops[0], 11, text="By Ann Lee", **BOLD)
            tops[0] += 14

        if picture == "under" and span > 1:
            self.set_figure(story, left + 1, span - 1, tops[1])
            tops[1:] = [tops[1] + 117] * (span - 1)
        elif picture == "corner" and span > 1:
            self.set_figure(story, left + 1, span - 1, bottom - 113)
            bottoms[1:] = [bottom - 117] * (span - 1)

        if may_jump and len(self.waiting) < 2 and rng.random() < 0.4:
            self.waiting.append((story, number))
            notice = rng.choice(["See {}, page {}", "{}, Page {}"]).format(story.cue, number + 1)
            self.add(story, left + span - 1, 1, bottoms[-1] - 11, 11, text=notice, **BOLD)
            bottoms[-1] -= rng.choice([14, 14, 0])  # The column may run on behind its notice.

        for column, (start, end) in enumerate(zip(tops, bottoms), left):
            if end - start > 200 and rng.random() < 0.15:
                story.columns.append(self.add(story, column, 1, start, 66, **BODY))
                story.quotes.append(self.add_removed("repeated_quote", column, 1, start + 70, 50))
                start += 124
            story.columns.append(self.add(story, column, 1, start, end - start, **BODY))

    def pour(self, story):
        sizes = [int(box["height"] // LEADING) for box in story.columns]
        story.paragraphs, lines = write_text(self.rng, sum(sizes))
        for box, size in zip(story.columns, sizes):
            box["text"], lines = "\n".join(lines[:size]), lines[size:]
        for box in story.quotes:
            sentence = self.rng.choice(story.paragraphs[:-1]).split(".")[0]
            box.update(text=f"“{sentence}.”", **QUOTE)


def decisions_that_are_so(issue):
    """Names every headline, jump, column and picture, and asks for what's already there."""
    page_of = {box["id"]: page["page"] for page in issue.pages for box in page["boxes"]}
    lines = []
    for story in issue.stories:
        heads, columns = ([box["id"] for box in boxes] for boxes in (story.heads, story.columns))
        lines += [f"headline {heads[0]}", f"news {columns[0]}"]
        lines += [f"join {first} {second}" for first, second in zip(heads, heads[1:])]
        lines += [f"place {second} {first}" for first, second in zip(columns, columns[1:])
                  if page_of[first] == page_of[second]]
        lines += [f"place {box['id']} {head}" for box in story.boxes if "picture" in box
                  for head in heads if page_of[head] == page_of[box["id"]]]
    issue.rng.shuffle(lines)
    return lines


def run(out, *options):
    started = time.time()
    command = [os.environ["PROGRAM"], "issue.json", "--words", "words.txt", "--out", out, *options]
    subprocess.run(command, check=True, stdout=subprocess.DEVNULL)
    seconds = time.time() - started
    with open(f"{out}/articles.json") as file:
        return json.load(file), seconds


def contents(folder):
    return {path.relative_to(folder): path.is_file() and path.read_bytes()
            for path in pathlib.Path(folder).rglob("*")}


def check_again(seed, page_count):
    """Follows `check`. Dropping every other article renumbers the rest in its folder."""
    issue = Issue(seed, page_count)
    os.makedirs("scans", exist_ok=True)
    for story in issue.stories:
        for figure in story.figures:
            pathlib.Path("scans", figure["pictures"][0]).write_text(figure["caption"])
    run(f"site-{seed}", "--again", "--pictures", "scans")

    drops = [f"drop {story.heads[0]['id']}" for story in issue.stories[::2]]
    pathlib.Path("drops.txt").write_text("\n".join(["issue March 12, 1987"] + drops))
    options = "--pictures", "scans", "--decisions", "drops.txt"
    _, seconds = run(f"site-{seed}", "--again", *options)
    run(f"fresh-{seed}", *options)
    assert contents(f"site-{seed}") == contents(f"fresh-{seed}"), seed
    return f"{seconds:.1f} s again, without half of the articles"


def check(seed, page_count):
    issue = Issue(seed, page_count)
    with open("issue.json", "w") as file:
        json.dump({"paper": "The Courier", "date": "March 12, 1987", "pages": issue.pages}, file)
    edition, seconds = run(f"site-{seed}")

    reported = {entry["id"]: entry["reason"] for entry in edition["unplaced"]}
    assert reported == issue.removed, (seed, reported.items() ^ issue.removed.items())
    articles = {min(article["boxes"]): article for article in edition["articles"]}
    assert len(edition["articles"]) == len(issue.stories), seed
    for story in issue.stories:
        ids = sorted(box["id"] for box in story.boxes)
        article = articles[ids[0]]
        found = {**article, "boxes": sorted(article["boxes"]),
                 "body": [block["text"] for block in article["body"]]}
        expected = {"boxes": ids, "headline": story.headline, "bylines": story.bylines,
                    "pages": story.pages, "figures": story.figures, "warnings": [],
                    "body": story.paragraphs}
        for part, value in expected.items():
            assert found[part] == value, (seed, part, found[part], value)

    lines = decisions_that_are_so(issue)
    with open("decisions.txt", "w") as file:
        file.write("\n".join(["issue March 12, 1987"] + lines))
    decided, more_seconds = run(f"decided-{seed}", "--decisions", "decisions.txt")
    assert decided == edition, seed
    return (f"{page_count} pages, {issue.box_count} boxes: {seconds:.1f} s, "
            f"or {more_seconds:.1f} s with {len(lines)} decisions")


with open("words.txt", "w") as file:
    file.write("\n".join(WORDS))
for seed in range(40):
    check(seed, 8)
print(check(40, 500))
print(check_again(40, 500))
