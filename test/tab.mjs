// Stands in for a browser's tab. It loads a page from the real server and runs that page's script,
// whose requests and event streams are real too. Its timers run only when a test calls `pass`.
import vm from "node:vm";
import { Document, Listeners } from "./dom.mjs";

class EventSource extends Listeners {
  static CLOSED = 2;
  readyState = 0;
  received = 0;
  stop = new AbortController();

  constructor(path, fetch) {
    super();
    this.read(fetch(path, { signal: this.stop.signal })).catch((failure) => {
      if (!this.stop.signal.aborted) throw failure;
    });
  }

  async read(reply) {
    const response = await reply;
    if (!response.ok) {
      this.readyState = EventSource.CLOSED;
      return this.emit("error");
    }

    this.readyState = 1;
    let unread = "";
    for await (const text of response.body.pipeThrough(new TextDecoderStream())) {
      const events = (unread + text).split("\n\n");
      unread = events.pop();

      // A browser drops an event that has no data.
      for (const event of events.filter((each) => /^data/m.test(each))) {
        this.received += 1;
        this.emit(event.match(/^event: ?(.*)$/m)?.[1] ?? "message");
      }
    }
  }

  close() {
    this.readyState = EventSource.CLOSED;
    this.stop.abort();
  }
}

export class Tab {
  now = 0;
  timers = [];
  streams = [];
  refreshTimes = [];
  navigatedTo = null;
  confirms = true;

  // Each of these answers one of the script's next requests, in place of the server.
  faults = [];

  static async open(fetch, path) {
    const tab = new Tab();
    const html = await (await fetch(path)).text();
    const script = await (await fetch(html.match(/<script type="module" src="([^"]*)"/)[1])).text();
    tab.document = new Document(html, { isShown: true });

    const send = async (...request) => (tab.faults.shift() ?? fetch)(...request);
    vm.runInNewContext(`"use strict"; ${script}`, {
      document: tab.document,
      location: { assign: (address) => { tab.navigatedTo = address; } },
      confirm: () => tab.confirms,
      setTimeout: (run, ms) => { tab.timers.push({ due: tab.now + ms, run }); },
      fetch: (address) => { tab.refreshTimes.push(tab.now); return send(address); },
      DOMParser: class { parseFromString(text) { return new Document(text, { isShown: false }); } },
      EventSource: class extends EventSource {
        constructor(address) { super(address, send); tab.streams.push(this); }
      },
    });

    return tab;
  }

  get results() { return this.document.getElementById("results"); }
  get openStreams() { return this.streams.filter((each) => each.readyState !== EventSource.CLOSED); }
  get tables() { return this.results.querySelectorAll(".scroll"); }
  get sweepRows() { return this.tables[0].querySelectorAll("tr").slice(1); }
  get runRows() { return this.tables[1].querySelectorAll("tr").slice(1); }
  shows(text) { return this.results.childNodes.join("").includes(text); }

  async pass(ms) {
    this.now += ms;
    const due = this.timers.filter((timer) => timer.due <= this.now);
    this.timers = this.timers.filter((timer) => timer.due > this.now);
    for (const timer of due) timer.run();
    await new Promise((resolve) => setImmediate(resolve));
  }

  // Answers the script's next request at once, but holds back the body until it's given to the
  // function that this returns.
  holdNextReply() {
    let body;
    const stream = new ReadableStream({ start(controller) { body = controller; } });
    this.faults.push(() => new Response(stream));
    return (html) => {
      body.enqueue(Buffer.from(html));
      body.close();
    };
  }

  setHidden(hidden) {
    this.document.hidden = hidden;
    this.document.emit("visibilitychange");
  }

  close() { for (const stream of this.streams) stream.close(); }
}
