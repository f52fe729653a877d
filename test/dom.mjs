// As much of a browser's document as the page's script needs. Nothing is laid out, but the focus and
// scrolling follow the HTML and CSSOM View standards.

export class Listeners {
  handlers = [];
  addEventListener(type, handler) { this.handlers.push({ type, handler }); }
  emit(type, event = { target: this }) {
    for (const each of this.handlers) if (each.type === type) each.handler(event);
  }
}

class Element extends Listeners {
  parentNode = null;
  childNodes = []; // Text is a plain string.
  #attributes = {};
  #scrollLeft = 0;

  // `startTag` is the tag as the server wrote it.
  constructor(localName, startTag = "") {
    super();
    this.localName = localName;
    this.startTag = startTag;
    if (!startTag.includes("=")) return;
    for (const [, name, , value] of startTag.matchAll(/ ([\w-]+)=(["'])(.*?)\2/g)) {
      this.#attributes[name] = value.replaceAll("&amp;", "&");
    }
  }

  getAttribute(name) { return this.#attributes[name] ?? null; }
  get id() { return this.getAttribute("id") ?? ""; }
  get href() { return this.getAttribute("href"); }
  get children() { return this.childNodes.filter((node) => node instanceof Element); }
  get descendants() { return this.#addDescendants([]); }
  get textContent() { return this.childNodes.map((node) => node.textContent ?? node).join(""); }

  #addDescendants(found) {
    for (const child of this.children) {
      found.push(child);
      child.#addDescendants(found);
    }

    return found;
  }

  // The document that it's in, if it's in one.
  get document() { return this.parentNode?.document ?? null; }

  // Its HTML, without the end tags.
  toString() { return this.startTag + this.childNodes.join(""); }

  // A selector is a list of tags and classes, such as "a, button" or ".scroll".
  matches(selector) {
    return selector.split(", ").some((part) =>
      part.startsWith(".") ? this.getAttribute("class") === part.slice(1) : this.localName === part);
  }

  closest(selector) { return this.matches(selector) ? this : this.parentNode?.closest(selector) ?? null; }
  querySelectorAll(selector) { return this.descendants.filter((each) => each.matches(selector)); }
  contains(other) { return Boolean(other) && (other === this || this.contains(other.parentNode)); }

  append(node) {
    if (node instanceof Element) {
      node.remove();
      node.parentNode = this;
    }

    this.childNodes.push(node);
  }

  // What leaves a document loses the focus, and how far it was scrolled.
  remove() {
    if (!this.parentNode) return;
    if (this.contains(this.document?.focused)) this.document.focused = null;
    for (const each of [this, ...this.descendants]) each.#scrollLeft = 0;
    this.parentNode.childNodes = this.parentNode.childNodes.filter((node) => node !== this);
    this.parentNode = null;
  }

  replaceChildren(...nodes) {
    for (const child of this.children) child.remove();
    this.childNodes = [];
    for (const node of nodes) this.append(node);
  }

  get scrollLeft() { return this.#scrollLeft; }
  set scrollLeft(pixels) {
    if (this.matches(".scroll")) this.#scrollLeft = Math.min(pixels, this.document?.maxScrollLeft ?? 0);
  }

  // This takes every element to be out of view, so that bringing it into view always shows.
  focus({ preventScroll = false } = {}) {
    if (!this.document?.isShown || !this.matches("a, button, input")) return;
    this.document.focused = this;
    if (preventScroll) return;
    this.document.scrollY += 1;
    const table = this.closest(".scroll");
    if (table) table.scrollLeft += 1;
  }
}

const voidTags = "meta, link, input";

// The open elements that a start tag ends, since the server leaves out those end tags.
const endedBy = { td: "td, th", th: "td, th", tr: "td, th, tr" };

export class Document extends Element {
  hidden = false;
  body = new Element("body", "<body>");
  focused = null;
  scrollY = 0;

  // A document that a DOMParser made isn't shown, so nothing in it scrolls or takes the focus.
  constructor(html, { isShown }) {
    super("#document");
    this.isShown = isShown;
    this.maxScrollLeft = isShown ? 500 : 0;

    let open = this;
    for (const [token, slash, name] of html.matchAll(/<(\/?)(\w+)[^>]*>|<!.*?>|[^<]+/g)) {
      if (!name) open.append(token);
      else if (slash) open = open.closest(name).parentNode;
      else {
        while (endedBy[name] && open.matches(endedBy[name])) open = open.parentNode;
        const element = new Element(name, token);
        open.append(element);
        if (!element.matches(voidTags)) open = element;
      }
    }
  }

  get document() { return this; }
  get activeElement() { return this.focused ?? this.body; }
  getElementById(id) { return id && this.descendants.find((each) => each.id === id) || null; }
}
