// Reads the page from a picture of it, as a person would.

// Returns a function that gives the picture's brightness at a point of the window.
async function readPicture(base64) {
  const image = await createImageBitmap(new Blob([Uint8Array.from(atob(base64), c => c.charCodeAt(0))]));
  const canvas = new OffscreenCanvas(image.width, image.height).getContext("2d");
  canvas.drawImage(image, 0, 0);
  const { data } = canvas.getImageData(0, 0, image.width, image.height);
  const linear = at => (data[at] / 255) ** 2.2;
  return (x, y) => {
    const at = 4 * (Math.floor(y) * image.width + Math.floor(x));
    return 0.2126 * linear(at) + 0.7152 * linear(at + 1) + 0.0722 * linear(at + 2);
  };
}

const contrast = (one, other) => (Math.max(one, other) + 0.05) / (Math.min(one, other) + 0.05);
const boxesOf = (selector, within = document) =>
  [...within.querySelectorAll(selector)].map(element => element.getBoundingClientRect());

// In forced colours the whole page has one background, which shows in its corner.
function readMarks(picture) {
  const isInked = (x, y) => contrast(picture(x, y), picture(0, 0)) >= 3;
  const isFilled = box => isInked(box.x + box.width / 2, box.y + box.height / 2);
  const levels = Array.from({ length: 20 }, (_, at) => at + 1);
  const along = (bar, level) => bar.x + bar.width * level / 20;
  return {
    trust: [...document.querySelectorAll(".trust")].map(dots => boxesOf("i", dots).filter(isFilled).length),
    bars: boxesOf(".track").map(bar => levels.filter(level => isInked(along(bar, level - 0.5), bar.y + 4)).length),
    marks: boxesOf(".track").map(bar => levels.filter(level => isInked(along(bar, level) + 1, bar.y - 2))),
    towns: boxesOf(".masthead li").map(
      town => isInked(town.x + town.width / 2, town.y - 2) ? "here" : isFilled(town) ? "passed" : "ahead"
    ),
  };
}

const inFront = () => document.querySelector("dialog[open]") ?? document.body;
const nameOf = element =>
  [element.parentElement, element].map(part => [part.localName, ...part.classList].join(".")).join(" > ");

// A cue is something that the page says without words: a bare shape, its class or value, or any
// element's being pressed, selected or current. Each is listed by its name, with a way to remove it.
function findCues() {
  const cues = {};
  for (const element of inFront().querySelectorAll(":not(svg, svg *, .sr-only)")) {
    const { width, height } = element.getBoundingClientRect();
    if (width == 0 || height == 0) continue;
    const add = (what, attribute, without) => {
      cues[nameOf(element) + what] ??= { element, attribute, without };
    };

    for (const state of ["aria-pressed", "aria-selected", "aria-current"]) {
      if ((element.getAttribute(state) ?? "false") != "false") add(`, its ${state}`, state, null);
    }

    if (element.matches("progress")) add(", its value", "value", element.max / 2);
    if (element.querySelector("svg") || element.textContent != (element.querySelector(".sr-only")?.textContent ?? "")) continue;
    add("", "style", `${element.style.cssText} visibility: hidden`);
    for (const name of element.classList) {
      add(`, its class ${name}`, "class", [...element.classList].filter(other => other != name).join(" "));
    }
  }

  return cues;
}

// The label of each kind of button, in the same form.
function findLabels() {
  const buttons = [...inFront().querySelectorAll("button:enabled")];
  return Object.fromEntries(
    buttons.map(element => [nameOf(element), { element, attribute: "style", without: "color: transparent" }])
  );
}

// Takes a cue away, or puts it back.
function toggle(cue) {
  const before = cue.element.getAttribute(cue.attribute);
  if (cue.without == null) cue.element.removeAttribute(cue.attribute);
  else cue.element.setAttribute(cue.attribute, cue.without);
  cue.without = before;
}

// The part of the page to take a picture of.
function around(element) {
  element.scrollIntoView({ block: "center" });
  const { x, y, width, height } = element.getBoundingClientRect();
  return { x: x + scrollX - 4, y: y + scrollY - 4, width: width + 8, height: height + 8, scale: 1 };
}

// The most that two pictures differ by, at any point.
function greatestContrast(one, other, { width, height }) {
  let most = 1;
  for (let y = 0; y < height - 1; y++) {
    for (let x = 0; x < width - 1; x++) most = Math.max(most, contrast(one(x, y), other(x, y)));
  }

  return most;
}
