// Reads back a PDF that Chromium printed. It knows only as much of the format as Chromium uses.
import { inflateSync } from "node:zlib";

export const papers = { A4: [11.69, 8.27], Letter: [11, 8.5] };

export async function printSheets(page, [paperWidth, paperHeight]) {
  const { data } = await page.send("Page.printToPDF", { paperWidth, paperHeight });
  const pdf = Buffer.from(data, "base64").toString("latin1");
  const objects = new Map([...pdf.matchAll(/^(\d+) 0 obj\n(.*?)\nendobj/gms)].map((it) => [it[1], it[2]]));
  const linked = (from, name) => objects.get(from.match(new RegExp(`/${name} (\\d+) 0 R`))?.[1]);
  const sheets = [...objects.values()].filter((it) => it.startsWith("<</Type /Page\n"));
  return sheets.map((sheet) => {
    const drawing = unpacked(linked(sheet, "Contents"));
    const lettersOf = (font) => letters(unpacked(linked(linked(sheet, font), "ToUnicode")));
    return { scale: scaleOf(drawing), squares: squaresIn(drawing), ...wordsIn(drawing, lettersOf) };
  });
}

function unpacked(object) {
  return inflateSync(Buffer.from(object.match(/stream\n(.*)\nendstream/s)[1], "latin1")).toString();
}

// Chromium shrinks a page that's too wide for the paper, which shows in a sheet's first two
// transforms. Together they turn a pixel into 0.75 of a point if nothing has been shrunk.
function scaleOf(drawing) {
  const [outer, inner] = [...drawing.matchAll(/^([\d.]+) .* cm$/gm)].map((match) => Number(match[1]));
  return (outer * inner) / 0.75;
}

// The side of each, in pixels. One that a sheet's edge has cut isn't square, and isn't counted.
function squaresIn(drawing) {
  return [...drawing.matchAll(/^\S+ \S+ (\S+) (\S+) re\nS$/gm)]
    .filter(([, width, height]) => Math.abs(width - height) <= 1)
    .map(([, width]) => Number(width));
}

// A font's table from its glyphs to letters, each of which stands alone or begins a run.
function letters(table) {
  const found = new Map();
  const rows = table.slice(table.indexOf("endcodespacerange")).matchAll(/^<(\w+)>(?: <(\w+)>)? <(\w{4})\w*>$/gm);
  for (const [, ...codes] of rows) {
    const [first, last, letter] = codes.map((it) => parseInt(it ?? codes[0], 16));
    for (let glyph = first; glyph <= last; glyph++) found.set(glyph, String.fromCharCode(letter + glyph - first));
  }

  return found;
}

// The text has no spaces, since a line's end leaves none.
function wordsIn(drawing, lettersOf) {
  const fonts = new Map();
  let text = "", points = Infinity, font;
  for (const [, name, size, glyphs] of drawing.matchAll(/\/(F\d+) (\S+) Tf|<(\w+)> Tj/g)) {
    if (name) {
      if (!fonts.has(name)) fonts.set(name, lettersOf(name));
      font = fonts.get(name);
      points = Math.min(points, size * 0.75);
    } else {
      text += glyphs.match(/.{1,4}/g).map((it) => font.get(parseInt(it, 16))).join("");
    }
  }

  return { text: text.replace(/\s/g, ""), points };
}
