// Says how each thing that shows on the page is painted, by its place in the document.
(() => {
  const pen = new OffscreenCanvas(1, 1).getContext("2d", { willReadFrequently: true })

  function over(behind, color) {
    for (pen.fillStyle of [`rgb(${behind})`, color]) pen.fillRect(0, 0, 1, 1)
    return [...pen.getImageData(0, 0, 1, 1).data.slice(0, 3)]
  }

  function painting(style, behind) {
    const fill = over(behind, style.backgroundColor)
    const edges = ["Top", "Right", "Bottom", "Left"].filter(side => {
      const color = over(fill, style[`border${side}Color`])
      return parseFloat(style[`border${side}Width`]) > 0 && `${color}` != `${fill}`
    })

    return { behind, fill, edges, ink: over(fill, style.color) }
  }

  const found = {}

  function visit(element, place, behind) {
    if (!element.checkVisibility({ opacityProperty: true, visibilityProperty: true }) && getComputedStyle(element).display != "contents") return
    const name = [element.parentElement, element].map(it => [it.localName, ...it.classList].join(".")).join(" > ")
    const thing = (found[place] = {
      ...painting(getComputedStyle(element), behind),
      name,
      has_words: !element.disabled && [...element.childNodes].some(it => it instanceof Text && it.data.trim()),
      is_mark: !element.childElementCount && !element.textContent && !element.matches("input, textarea"),
      tag: element.localName,
      is_chosen: element.matches("label:has(:checked), [aria-current], [aria-pressed=true], [aria-selected=true]"),
      is_in_drawing: element.matches(".plot *, .path *"),
      is_cut: element.scrollWidth > element.clientWidth && getComputedStyle(element).overflowX == "hidden",
    })

    for (const part of ["::before", "::after"]) {
      const style = getComputedStyle(element, part)
      if (style.content == '""') found[place + part] = { ...painting(style, thing.fill), name: name + part, is_mark: true }
    }

    for (const [i, child] of [...element.children].entries()) visit(child, `${place}/${i}`, thing.fill)
  }

  visit(document.body, "", over([255, 255, 255], getComputedStyle(document.documentElement).backgroundColor))
  return found
})()
