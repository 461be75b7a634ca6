// Reads a page from its pixels, since in forced colors an element's style doesn't say how it looks.

export async function setColors(browser, theme) {
  const features = Object.entries({
    "forced-colors": theme === "ordinary" ? "none" : "active",
    "prefers-color-scheme": theme === "dark" ? "dark" : "light",
    "prefers-reduced-motion": "reduce",
  });
  await browser.send("Emulation.setEmulatedMedia", {
    features: features.map(([name, value]) => ({ name, value })),
  });
}

// This runs in the page, and keeps a picture there as a function from a point to its luminance.
async function keepPicture(name, png) {
  const image = await createImageBitmap(new Blob([Uint8Array.from(atob(png), (c) => c.charCodeAt(0))]));
  const canvas = new OffscreenCanvas(image.width, image.height).getContext("2d");
  canvas.drawImage(image, 0, 0);
  const { data } = canvas.getImageData(0, 0, image.width, image.height);
  const linear = (byte) => (byte <= 10 ? byte / 3294 : ((byte / 255 + 0.055) / 1.055) ** 2.4);
  window[name] = (x, y) => {
    const at = 4 * (Math.floor(y * devicePixelRatio) * image.width + Math.floor(x * devicePixelRatio));
    return 0.2126 * linear(data[at]) + 0.7152 * linear(data[at + 1]) + 0.0722 * linear(data[at + 2]);
  };
  window.contrast = (a, b) => (Math.max(a, b) + 0.05) / (Math.min(a, b) + 0.05);
  window.pointsIn = function* ({ left, right, top, bottom }) {
    for (let y = top; y < bottom; y += 0.5) for (let x = left; x < right; x += 0.5) yield [x, y];
  };
}

async function takePicture(browser, name) {
  await browser.run(() => document.getAnimations().forEach((it) => it.finish()));
  const { data } = await browser.send("Page.captureScreenshot", { optimizeForSpeed: true });
  await browser.run(keepPicture, name, data);
}

// Gives a text for each row of marks, by comparing the page with itself without them. A mark is `#`
// if it's solid, `o` if it's hollow and `_` if it can't be made out, and is in brackets if it's ringed.
export async function readMarks(browser, rows) {
  const setVisibility = (rows, visibility) => {
    for (const mark of document.querySelectorAll(`:is(${rows}) > *`)) mark.style.visibility = visibility;
  };
  await browser.run(setVisibility, rows, "hidden");
  await takePicture(browser, "bare");
  await browser.run(setVisibility, rows, "");
  await takePicture(browser, "drawn");
  return browser.run((rows) => {
    const shows = ([x, y]) => contrast(drawn(x, y), bare(x, y)) >= 3;
    return [...document.querySelectorAll(rows)].map((row) => [...row.children].map((mark) => {
      const box = mark.getBoundingClientRect();
      const middle = box.left + box.width / 2;
      const shape = shows([middle, box.top + box.height / 2]) ? "#" : pointsIn(box).some(shows) ? "o" : "_";
      return shows([middle, box.top - 2]) ? `[${shape}]` : shape;
    }).join(""));
  }, rows);
}

// Gives each text in these elements that's in view, with whether it stands out as WCAG asks.
export async function readTexts(browser, selector) {
  await takePicture(browser, "drawn");
  return browser.run((selector) => [...document.querySelectorAll(selector)].flatMap((element) => {
    const texts = [...element.childNodes].filter((it) => it instanceof Text && /[\p{L}\d?]/u.test(it.data));
    return texts.flatMap((text) => {
      const range = new Range();
      range.selectNode(text);
      const box = range.getClientRects()[0];
      if (!box || !element.contains(document.elementFromPoint(box.left + 2, box.top + box.height / 2))) return [];
      const inside = { left: box.left + 1, right: box.right - 1, top: box.top + 3, bottom: box.bottom - 3 };
      const shades = [...pointsIn(inside)].map((point) => drawn(...point)).sort((a, b) => a - b);
      return [{ text: text.data.trim(), isClear: contrast(shades[0], shades.at(-1)) >= 4.5 }];
    });
  }), selector);
}
