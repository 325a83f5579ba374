"""Prints a tab on Letter paper, and reads back which letters can be seen. It knows only as much of
PDF as Chromium writes."""
import base64
import re
import zlib
from dataclasses import dataclass, replace


@dataclass
class Letter:
    text: str
    box: tuple
    size: float
    run: int
    is_legible: bool


@dataclass
class Pen:
    matrix: tuple = (1, 0, 0, 1, 0, 0)
    clips: tuple = ()
    is_opaque: bool = True
    font: dict = None
    size: float = 0


def printed(tab):
    """Each sheet's letters, in the order in which they're drawn."""
    pdf = base64.b64decode(tab.call("Page.printToPDF", paperWidth=8.5, paperHeight=11)["data"])
    objects = dict(re.findall(r"(\d+) 0 obj\n(.*?)\nendobj", pdf.decode("latin1"), re.S))
    pages = [body for body in objects.values() if body.startswith("<</Type /Page\n")]
    return [read_sheet(objects, objects[re.search(r"/Contents (\d+)", page)[1]]) for page in pages]


def legible(sheet):
    return "".join(letter.text for letter in sheet if letter.is_legible)


def squeezed(text):
    """Some text as `legible` would give it."""
    return "".join(text.split()).casefold()


def stream(body):
    return zlib.decompress(body.split("stream\n", 1)[1].encode("latin1")).decode("latin1")


def read_font(objects, body):
    """The text and the width in ems of each glyph."""
    texts, widths = {}, {}
    cmap = stream(objects[re.search(r"/ToUnicode (\d+)", body)[1]]).split("endcodespacerange")[1]
    for first, last, code in re.findall(r"^<(\w+)>(?: <(\w+)>)? <(\w+)>$", cmap, re.M):
        for step in range(int(last or first, 16) - int(first, 16) + 1):
            texts[int(first, 16) + step] = (int(code, 16) + step).to_bytes(len(code) // 2, "big").decode("utf-16-be")

    metrics = objects[re.search(r"/DescendantFonts \[(\d+)", body)[1]]
    listed = "".join(re.findall(r"/W \[(.*)\]", metrics))
    for first, each, last, width in re.findall(r"(\d+) (?:\[(.*?)\]|(\d+) ([\d.]+))", listed):
        widths.update(enumerate(each.split() or [width] * (int(last) - int(first) + 1), int(first)))
    usual = re.search(r"/DW (\d+)", metrics)[1]
    return {glyph: (text, float(widths.get(glyph, usual)) / 1000) for glyph, text in texts.items()}


def times(inner, outer):
    a, b, c, d, e, f = inner
    g, h, i, j, k, l = outer
    return (a * g + b * i, a * h + b * j, c * g + d * i, c * h + d * j, e * g + f * i + k, e * h + f * j + l)


def bounds(matrix, numbers):
    xs, ys = zip(*(times((1, 0, 0, 1, x, y), matrix)[4:] for x, y in zip(numbers[::2], numbers[1::2])))
    return (min(xs), min(ys), max(xs), max(ys))


def overlaps(one, other):
    return one[0] < other[2] and other[0] < one[2] and one[1] < other[3] and other[1] < one[3]


def holds(outer, inner):
    return outer[0] <= inner[0] and outer[1] <= inner[1] and inner[2] <= outer[2] and inner[3] <= outer[3]


def read_sheet(objects, contents):
    letters, fonts = [], {}

    def cover(box, run=None):
        covered = [each for each in letters if overlaps(box, each.box) and each.run != run]
        for each in covered:
            each.is_legible = False
        return covered

    def draw(body, pen):
        pens, path, operands = [], [], []
        for word in re.findall(r"<<.*?>>|[^\s<]+|<\w*>", stream(body), re.S):
            if word[0] in "/<[]-.0123456789":
                operands.append(word)
                continue

            numbers = [float(each) for each in operands if each[0] not in "/<[]"]
            if word == "q":
                pens.append(replace(pen))
            elif word == "Q":
                pen = pens.pop()
            elif word == "cm":
                pen.matrix = times(numbers, pen.matrix)
            elif word == "gs":
                pen.is_opaque = "/ca ." not in objects[operands[0][2:]]
            elif word == "Do" and "/Subtype /Form" in objects[operands[0][2:]]:
                draw(objects[operands[0][2:]], replace(pen))
            elif word in ("m", "l", "c"):
                path += numbers
            elif word == "re":
                path += [*numbers[:2], numbers[0] + numbers[2], numbers[1] + numbers[3]]
            elif word in ("W", "W*") and path:
                pen.clips += (bounds(pen.matrix, path),)
            elif word in ("f", "f*", "S", "n"):
                if word == "f" and pen.is_opaque and path:
                    sides = list(zip(bounds(pen.matrix, path), *pen.clips))
                    cover((max(sides[0]), max(sides[1]), min(sides[2]), min(sides[3])))
                path = []
            elif word == "Tf":
                name = operands[0][2:]
                pen.font = fonts[name] = fonts.get(name) or read_font(objects, objects[name])
                pen.size = numbers[0]
            elif word == "Tm":
                line, run = numbers, len(letters)
            elif word == "Td":
                line = times((1, 0, 0, 1, *numbers), line)
            elif word == "Tj":
                write(pen, times(line, pen.matrix), operands[0], run)
            operands = []

    def write(pen, matrix, glyphs, run):
        at = 0
        for glyph in re.findall(r"\w{4}", glyphs):
            text, ems = pen.font[int(glyph, 16)]
            width = ems * pen.size
            box = bounds(matrix, [at + 0.15 * width, 0, at + 0.85 * width, 0.65 * pen.size])
            at += width

            # The first clip is the sheet's margins. What's wholly outside them is another sheet's.
            if squeezed(text) and overlaps(pen.clips[0], box):
                is_legible = not cover(box, run) and all(holds(clip, box) for clip in pen.clips)
                size = round(pen.size * max(map(abs, matrix[:2])), 1)
                letters.append(Letter(squeezed(text), box, size, run, is_legible))

    draw(contents, Pen())
    return letters
