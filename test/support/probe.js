// Runs in the browser for chromium.py. It reports where each bar and text lands on a page, and how
// the pixels there came out. It looks at no class name.
async function probe(source) {
  const image = new Image();
  image.src = "data:image/svg+xml," + encodeURIComponent(source);
  await new Promise((onload, onerror) => Object.assign(image, { onload, onerror }));
  const canvas = new OffscreenCanvas(image.width, image.height).getContext("2d");
  canvas.drawImage(image, 0, 0);

  // A pixel that's off the page comes back transparent.
  const pixels = (x, y, width, height) => {
    const bytes = canvas.getImageData(x, y, width, height).data;
    return Array.from({ length: bytes.length / 4 }, (_, i) => [...bytes.slice(i * 4, i * 4 + 4)]);
  };

  // The share of an area that a photocopier, which knows only black and white, would make black.
  const ink = (...area) => {
    const reds = canvas.getImageData(...area).data.filter((_, i) => i % 4 == 0);
    return reds.filter(red => red < 128).length / reds.length;
  };

  const measure = element => {
    const { left, top, right, bottom, width, height } = element.getBoundingClientRect();
    const [x, y] = [left + width / 2, top + height / 2];
    const sum = color => color[0] + color[1] + color[2];
    const colors = pixels(left, top, width, height).sort((a, b) => sum(a) - sum(b));
    return {
      words: element.textContent, x, y, left, top, right, bottom,
      center: pixels(x, y, 1, 1)[0], darkest: colors[0], brightest: colors.at(-1),
      // This leaves out a bar's tips, where its neighbours begin.
      ink: width > height ? ink(x - 10, y - 5, 20, 10) : ink(x - 5, y - 10, 10, 20),
    };
  };

  const svg = new DOMParser().parseFromString(source, "image/svg+xml").documentElement;
  document.body.replaceChildren(svg);
  const bytes = canvas.getImageData(0, 0, image.width, image.height).data;
  return {
    ink: ink(0, 0, image.width, image.height),
    banner_ink: ink(0, 0, image.width, 150),
    is_grey: bytes.every((byte, i) => i % 4 > 1 || byte == bytes[i + 1]),
    paper: pixels(4, image.height - 4, 1, 1)[0],
    edges: svg.getBoundingClientRect(),
    boxes: [...svg.querySelectorAll("rect")].map(box => box.getBoundingClientRect()),
    bars: [...svg.querySelectorAll("polygon")].map(measure),
    texts: [...svg.querySelectorAll("text")].map(measure),
  };
}

async function report(sources) {
  const pages = [];
  for (const source of sources) pages.push(await probe(source));
  document.body.textContent = JSON.stringify(pages);
}
