// Keeps the comparison up to date. The server only says that something changed, and this then
// fetches the page again, at most once a second.
const results = document.getElementById("results");
const address = document.getElementById("address").href;
const pause = (ms) => new Promise((resolve) => setTimeout(resolve, ms));
let isStale = false;
let isRefreshing = false;

async function refresh() {
  const response = await fetch(address);
  if (response.status >= 500 || response.status === 429) throw new Error("the server is busy");
  const page = new DOMParser().parseFromString(await response.text(), "text/html");
  const fresh = page.getElementById("results");

  // There are none if the designer has signed out.
  if (!fresh) location.assign(address);
  else replaceResults(fresh);
}

// The designer keeps their place, since a link, a button or a table has the same id in every refresh.
function replaceResults(fresh) {
  const focusedId = results.contains(document.activeElement) ? document.activeElement.id : null;
  const tables = () => [...results.querySelectorAll(".scroll")];
  const scrolled = new Map(tables().map((table) => [table.id, table.scrollLeft]));

  results.replaceChildren(...fresh.childNodes);
  if (focusedId) document.getElementById(focusedId)?.focus({ preventScroll: true });
  for (const table of tables()) table.scrollLeft = scrolled.get(table.id) ?? 0;
}

async function onChange() {
  isStale = true;
  if (isRefreshing) return;
  isRefreshing = true;
  while (isStale) {
    isStale = false;
    await refresh().catch(() => { isStale = true; });
    await pause(1000);
  }
  isRefreshing = false;
}

// A browser allows only a few connections to a site, so a hidden tab gives up its own. Each new
// stream begins with an event, which catches up on anything that was missed.
let events;
function listen() {
  events?.close();
  if (document.hidden) return;
  events = new EventSource("/updates");
  events.addEventListener("changed", onChange);
  events.addEventListener("error", ({ target }) => {
    // A browser reconnects by itself, unless it was refused.
    if (target.readyState !== EventSource.CLOSED) return;
    onChange();
    setTimeout(listen, 5000);
  });
}

document.addEventListener("visibilitychange", listen);
listen();

results.addEventListener("submit", (event) => {
  if (event.target.matches(".delete") && !confirm("Delete this sweep and its results?")) {
    event.preventDefault();
  }
});
