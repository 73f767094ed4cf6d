// Reads the page from a picture of it, as a person would.

// Returns a function that gives the picture's brightness at a point of the window.
async function readPicture(base64) {
  const image = await createImageBitmap(new Blob([Uint8Array.from(atob(base64), c => c.charCodeAt(0))]));
  const canvas = new OffscreenCanvas(image.width, image.height).getContext("2d");
  canvas.drawImage(image, 0, 0);
  const { data } = canvas.getImageData(0, 0, image.width, image.height);
  const linear = at => (data[at] / 255) ** 2.2;
  return (x, y) => {
    const at = 4 * (Math.floor(y) * image.width + Math.floor(x));
    return 0.2126 * linear(at) + 0.7152 * linear(at + 1) + 0.0722 * linear(at + 2);
  };
}

const contrast = (one, other) => (Math.max(one, other) + 0.05) / (Math.min(one, other) + 0.05);
const boxesOf = (selector, within = document) =>
  [...within.querySelectorAll(selector)].map(element => element.getBoundingClientRect());

// In forced colours the whole page has one background, which shows in its corner.
function readMarks(picture) {
  const isInked = (x, y) => contrast(picture(x, y), picture(0, 0)) >= 3;
  const isFilled = box => isInked(box.x + box.width / 2, box.y + box.height / 2);
  const levels = Array.from({ length: 20 }, (_, at) => at + 1);
  const along = (bar, level) => bar.x + bar.width * level / 20;
  return {
    trust: [...document.querySelectorAll(".trust")].map(dots => boxesOf("i", dots).filter(isFilled).length),
    bars: boxesOf(".track").map(bar => levels.filter(level => isInked(along(bar, level - 0.5), bar.y + 4)).length),
    marks: boxesOf(".track").map(bar => levels.filter(level => isInked(along(bar, level) + 1, bar.y - 2))),
    towns: boxesOf(".masthead li").map(
      town => isInked(town.x + town.width / 2, town.y - 2) ? "here" : isFilled(town) ? "passed" : "ahead"
    ),
  };
}
