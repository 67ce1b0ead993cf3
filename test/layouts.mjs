#!/usr/bin/env node
// Each media query on the screen's size is one of the layouts that site/style.css lists, and has
// that layout's name above it.
import { readdirSync, readFileSync } from "node:fs";

const site = new URL("../site/", import.meta.url);
const read = (sheet) => readFileSync(new URL(sheet, site), "utf8");

const rows = read("style.css").matchAll(/^ *\| (.+?) +\| (.+)$/gm);
const layouts = new Map([...rows].map(([, name, condition]) => [name, condition]));

const sources = readdirSync(new URL("src", site), { recursive: true });
const sheets = sources.filter((file) => file.endsWith(".css")).map((file) => `src/${file}`);

// A query, with the name that begins the comment above it, if there is one.
const sizeQuery = /(?:\/\* ([\w ]+):[^*]*\*\/\s*)?@media ([^{]*(?:width|height)[^{]*) \{/g;

const unused = new Set(layouts.keys());
const complaints = [];
for (const sheet of ["style.css", ...sheets]) {
  for (const [, name, condition] of read(sheet).matchAll(sizeQuery)) {
    unused.delete(name);
    if (layouts.get(name) === condition) continue;
    complaints.push(`${sheet}: the list doesn't have ${condition} as ${name ?? "a named layout"}.`);
  }
}

for (const name of unused) complaints.push(`style.css lists ${name}, which no sheet uses.`);
console.log(complaints.join("\n") || `The sheets agree with all ${layouts.size} layouts.`);
if (complaints.length > 0) process.exitCode = 1;
