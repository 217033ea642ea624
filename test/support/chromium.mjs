// Serves a built site on the loopback address, and drives Chromium through its debugging pipe.
import { spawn } from "node:child_process";
import { once } from "node:events";
import { mkdtemp, readFile, rm } from "node:fs/promises";
import { createServer } from "node:http";
import { tmpdir } from "node:os";
import { join } from "node:path";
import { setTimeout as sleep } from "node:timers/promises";

const pretendDate = (today) => `{ const offset = Date.parse("${today}T12:00") - Date.now(), now = Date.now;
  Date.now = () => now() + offset; }`;

async function serve(folder) {
  const server = createServer(async (request, response) => {
    const file = request.url === "/" ? "index.html" : request.url;
    const body = await readFile(join(folder, file)).catch(() => null);
    response.writeHead(body ? 200 : 404, { "content-type": file.endsWith("js") ? "text/javascript" : "text/html" });
    response.end(body);
  });
  await once(server.listen(0, "127.0.0.1"), "listening");
  return server;
}

function connect(browser) {
  const waiting = new Map();
  let unread = "";
  browser.stdio[4].setEncoding("utf8").on("data", (text) => {
    const messages = (unread + text).split("\0");
    unread = messages.pop();
    for (const reply of messages.map((it) => JSON.parse(it))) waiting.get(reply.id)?.(reply);
  });

  return (method, params, sessionId) =>
    new Promise((resolve, reject) => {
      const id = waiting.size + 1;
      waiting.set(id, ({ result, error }) => (error ? reject(new Error(error.message)) : resolve(result)));
      browser.stdio[3].write(JSON.stringify({ id, method, params, sessionId }) + "\0");
    });
}

// A month with six weeks and the longest name is the hardest to fit.
export async function openSite(folder, today = "2029-09-10") {
  const server = await serve(folder);
  const profile = await mkdtemp(join(tmpdir(), "calendar-"));
  const flags = ["--headless", "--no-sandbox", "--hide-scrollbars", "--remote-debugging-pipe", `--user-data-dir=${profile}`];
  const browser = spawn(process.env.CHROME_PATH || "chromium", flags, { stdio: ["ignore", "ignore", "ignore", "pipe", "pipe"] });
  const call = connect(browser);
  const { targetId } = await call("Target.createTarget", { url: "about:blank" });
  const { sessionId } = await call("Target.attachToTarget", { targetId, flatten: true });

  const page = {
    send: (method, params) => call(method, params, sessionId),

    async run(code, argument) {
      const expression = `(${code})(${JSON.stringify(argument)})`;
      const { result, exceptionDetails } = await page.send("Runtime.evaluate", { expression, returnByValue: true, awaitPromise: true });
      if (exceptionDetails) throw new Error(result.description);
      return result.value;
    },

    async waitFor(selector) {
      for (let tries = 0; tries < 600; tries++) {
        if (await page.run((it) => document.querySelector(it) !== null, selector)) return;
        await sleep(50);
      }
      throw new Error(`${selector} never appeared`);
    },

    async load() {
      await page.run(() => document.body?.replaceChildren());
      await page.send("Page.navigate", { url: `http://127.0.0.1:${server.address().port}/` });
      await page.waitFor("main");
    },

    async close() {
      call("Browser.close");
      await once(browser, "exit");
      server.close();
      await rm(profile, { recursive: true, force: true, maxRetries: 10 });
    },
  };

  await page.send("Page.enable");
  await page.send("Page.addScriptToEvaluateOnNewDocument", { source: pretendDate(today) });
  await page.load();
  return page;
}
