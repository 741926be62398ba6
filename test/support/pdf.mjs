// Reads the text back from a PDF that Chromium printed, with where each piece of it lies.
import { inflateSync } from "node:zlib";

function objectsIn(pdf) {
  const found = pdf.toString("latin1").matchAll(/(\d+) 0 obj\n(.*?)\nendobj/gs);
  return new Map([...found].map(([, id, body]) => [id, body]));
}

function streamOf(body) {
  const bytes = Buffer.from(body.match(/stream\n(.*)endstream/s)[1], "latin1");
  return body.includes("/FlateDecode") ? inflateSync(bytes).toString("latin1") : "";
}

// The text that each of a font's glyphs stands for.
function glyphsOf(objects, font) {
  const table = streamOf(objects.get(font.match(/\/ToUnicode (\d+)/)[1])), glyphs = new Map();
  const textOf = hex => Buffer.from(hex, "hex").swap16().toString("utf16le").normalize("NFKC");
  for (const [, first, last, text] of table.matchAll(/^<(\w+)> (?:<(\w+)> )?<(\w+)>$/gm)) {
    for (let step = 0; step <= parseInt(last ?? first, 16) - parseInt(first, 16); step++) {
      const hex = (BigInt(`0x${text}`) + BigInt(step)).toString(16).padStart(text.length, "0");
      glyphs.set(parseInt(first, 16) + step, textOf(hex));
    }
  }
  return glyphs;
}

// Chromium only scales and moves what it draws here, so there's no rotation to follow.
function piecesOn(objects, page) {
  const pieces = [], saved = [], fonts = new Map();
  for (const [, name, id] of page.matchAll(/\/(F\d+) (\d+) 0 R/g)) {
    fonts.set(`/${name}`, glyphsOf(objects, objects.get(id)));
  }

  const height = Number(page.match(/\/MediaBox \[0 0 \S+ (\S+)\]/)[1]);
  let state = { scaleX: 1, scaleY: -1, x: 0, y: height, top: 0, bottom: height };
  let glyphs, size, piece, box;
  for (const line of streamOf(objects.get(page.match(/\/Contents (\d+)/)[1])).split("\n")) {
    const words = line.split(" "), numbers = words.map(Number);
    const across = x => state.x + x * state.scaleX, down = y => state.y + y * state.scaleY;
    switch (words.at(-1)) {
      case "q": saved.push({ ...state }); break;
      case "Q": state = saved.pop(); break;
      case "cm":
        Object.assign(state, { x: across(numbers[4]), y: down(numbers[5]) });
        state.scaleX *= numbers[0];
        state.scaleY *= numbers[3];
        break;
      case "re": box = [down(numbers[1]), down(numbers[1] + numbers[3])]; break;
      case "n": // This ends a path that clips.
        state.top = Math.max(state.top, Math.min(...box));
        state.bottom = Math.min(state.bottom, Math.max(...box));
        break;
      case "Tf": [glyphs, size] = [fonts.get(words[0]), numbers[1] * state.scaleX]; break;
      case "Tm": {
        const y = down(numbers[5]), isClipped = y - 0.7 * size < state.top || y + 0.2 * size > state.bottom;
        pieces.push(piece = { text: "", x: across(numbers[4]), y, size, isClipped });
        break;
      }
      case "Tj":
        for (const code of line.match(/<(\w+)> Tj/)[1].match(/.{4}/g)) piece.text += glyphs.get(parseInt(code, 16));
    }
  }
  return pieces;
}

// `x` and `y` give the start of a piece's baseline, in points from the top left of its page.
export function piecesIn(pdf) {
  const objects = objectsIn(pdf);
  const pages = [...objects.values()].filter(body => body.startsWith("<</Type /Page\n"));
  return pages.flatMap((body, page) => piecesOn(objects, body).map(piece => ({ ...piece, page })));
}
