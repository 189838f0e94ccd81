// Runs in the page, and lists what's wrong with its words once the `typeface` rules are added.
// What players wrote may be split if it's in `too_long`, and so may a name outside a game's panel.
(typeface, too_long) => {
  const sheet = new CSSStyleSheet();
  sheet.replaceSync(typeface);
  document.adoptedStyleSheets = [sheet];

  const faults = [], page = document.documentElement;
  if (page.scrollWidth > page.clientWidth) faults.push("the page scrolls sideways");

  const texts = document.createTreeWalker(document.body, NodeFilter.SHOW_TEXT);
  while (texts.nextNode()) {
    const text = texts.currentNode;
    if (text.parentElement.closest(".sr-only")) continue;

    let holder = text.parentElement;
    while (["inline", "contents"].includes(getComputedStyle(holder).display)) holder = holder.parentElement;
    const room = holder.getBoundingClientRect();
    const may_split = text.parentElement.matches("bdi:not(.panel *)");

    for (const { 0: word, index } of text.data.matchAll(/[\p{L}\p{N}']+/gu)) {
      const range = new Range();
      range.setStart(text, index);
      range.setEnd(text, index + word.length);
      const pieces = [...range.getClientRects()];
      const where = `"${word}" in <${holder.localName} class="${holder.classList}">`;
      if (pieces.some(piece => piece.top != pieces[0].top) && !may_split && !too_long.includes(word)) {
        faults.push(`${where} is split`);
      }

      // Otherwise a word could be kept whole by drawing it over its neighbor.
      if (getComputedStyle(holder).overflowX == "visible" && pieces.some(piece => piece.right > room.right + 1)) {
        faults.push(`${where} spills out`);
      }
    }
  }

  return faults;
}
