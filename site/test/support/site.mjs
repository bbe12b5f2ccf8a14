// Serves the built site on the loopback address, for as long as the script runs.
import { existsSync, readFileSync } from "node:fs";
import { createServer } from "node:http";
import { extname, join } from "node:path";

// Returns the port.
export function serveSite() {
  const types = { ".css": "text/css", ".js": "text/javascript", ".svg": "image/svg+xml", ".wasm": "application/wasm" };
  const server = createServer((request, response) => {
    const path = new URL(request.url, "http://site").pathname;
    const file = join(process.env.SITE, path === "/" ? "index.html" : path);
    if (!existsSync(file)) return response.writeHead(404).end();
    response.writeHead(200, { "content-type": types[extname(file)] ?? "text/html" }).end(readFileSync(file));
  });
  return new Promise(resolve => server.unref().listen(0, "127.0.0.1", () => resolve(server.address().port)));
}
