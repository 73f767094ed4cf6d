// Lists whatever is cut off, or runs into something else, on the page as it's laid out now.
function layoutFaults() {
  const slack = 0.6;  // For rounding.
  const roomBetweenLabels = 3;
  const faults = [];
  const styles = new Map();
  const style = element => styles.get(element) ?? styles.set(element, getComputedStyle(element)).get(element);
  const shows = element => element.checkVisibility() && !element.closest(".sr-only");
  const nameOf = element => `<${[element.localName, ...element.classList].join(".")}>`;
  const blockOf = element => style(element).display == "inline" && !element.ownerSVGElement
    ? blockOf(element.parentElement) : element;

  function rectsOf(node, from, to) {
    const range = new Range();
    range.setStart(node, from);
    range.setEnd(node, to);
    return [...range.getClientRects()].filter(rect => rect.width > 0);
  }

  // A piece is a line of text, a picture, a button or a bar.
  const root = document.querySelector("dialog[open], [role=alert]:not(main *, :empty)") ?? document.body;
  const pieces = [];
  const texts = document.createTreeWalker(root, NodeFilter.SHOW_TEXT);
  for (let node; node = texts.nextNode();) {
    const element = node.parentElement, words = [...node.data.matchAll(/[^\s-]+-?/g)];
    if (words.length == 0 || !shows(element)) continue;
    const lines = rectsOf(node, words[0].index, node.data.trimEnd().length);
    for (const { left, right, top, bottom, height } of lines) {
      // A font's box is taller than its letters.
      const rect = { left, right, top: top + height / 4, bottom: bottom - height / 4 };
      pieces.push({ name: `"${node.data.trim().slice(0, 40)}"`, rect, element, block: blockOf(element) });
    }

    for (const word of lines.length > 1 ? words : []) {
      if (rectsOf(node, word.index, word.index + word[0].length).length > 1) faults.push(`"${word[0]}" is split`);
    }
  }

  for (const element of root.querySelectorAll("svg:not(svg *), button, progress, .track, .trust i, .masthead li")) {
    const name = `${nameOf(element)} "${element.textContent.trim().slice(0, 40)}"`;
    if (shows(element)) pieces.push({ name, rect: element.getBoundingClientRect(), element });
  }

  // Each is on the screen, and inside every box around it that clips it or has an edge.
  const screenWidth = document.documentElement.clientWidth;
  if (document.documentElement.scrollWidth > screenWidth) faults.push("the page scrolls sideways");
  for (const { name, rect, element } of pieces) {
    if (rect.left < -slack || rect.right > screenWidth + slack) faults.push(`${name} is off the screen`);
    let scrolls = false;
    for (let box = element; box != root.parentElement; box = box.parentElement) {
      const { overflowX, overflowY, borderTopWidth, backgroundColor, display } = style(box);
      const hasEdge = overflowX != "visible" || borderTopWidth != "0px" || backgroundColor != "rgba(0, 0, 0, 0)";
      if (!hasEdge || display == "inline") continue;
      const edge = box.getBoundingClientRect();
      scrolls ||= overflowY == "auto";
      const spillsAcross = rect.left < edge.left - slack || rect.right > edge.right + slack;
      const spillsDown = !scrolls && (rect.top < edge.top - slack || rect.bottom > edge.bottom + slack);
      if (spillsAcross || spillsDown) faults.push(`${name} spills out of ${nameOf(box)}`);
    }
  }

  // No two overlap, unless one holds the other, and separate labels have room between them.
  pieces.sort((one, other) => one.rect.top - other.rect.top);
  pieces.forEach((one, at) => {
    for (const other of pieces.slice(at + 1)) {
      if (other.rect.top > one.rect.bottom - slack) break;
      const holds = (outer, inner) => !outer.block && outer.element.contains(inner.element);
      if (holds(one, other) || holds(other, one) || (one.block && one.block == other.block)) continue;
      const gap = Math.max(other.rect.left - one.rect.right, one.rect.left - other.rect.right);
      if (gap < (one.block && other.block ? roomBetweenLabels : -slack)) faults.push(`${one.name} runs into ${other.name}`);
    }
  });

  return faults;
}
