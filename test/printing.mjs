#!/usr/bin/env node
// Prints the built page in Chromium, at each letter size and on both papers. A page test can't do
// this, since it sees neither a font's size nor the sheets of paper.
import assert from "node:assert/strict";
import { openSite } from "./support/chromium.mjs";
import { papers, printSheets } from "./support/pdf.mjs";

const crowded = [
  "pills every morning",
  "eye appointment every 3 days at 10:30 am",
  "lunch with Joan and her sister at the garden centre on Fridays",
  "WWW MMM café 🎂 on Mondays",
  "physiotherapy on Tuesdays, a day later after a holiday",
  ...Array(12).fill("tea on the last Saturday"),
];

const page = await openSite(process.env.SITE);

async function show(texts, points, chose_chart = false) {
  const context = { today: 20878, counted_from: 20878 };
  const lines = texts.map((text, id) => [id, { text, context, chose_chart }]);
  const saved = { notebook: { lines, holidays: { country: "elsewhere" } }, settings: { size: `pt${points}` } };
  await page.run((all) => Object.keys(all).forEach((key) => localStorage.setItem(key, JSON.stringify(all[key]))), saved);
  await page.load();
}

// The next three run in the page.
function smallestText() {
  const visible = [...document.body.querySelectorAll("*")].filter((it) => it.checkVisibility());
  return Math.min(...visible.map((it) => parseFloat(getComputedStyle(it).fontSize) * 0.75));
}

function boxesThatOverflow() {
  const hasGrown = (box) => box.offsetHeight > parseFloat(getComputedStyle(box).minHeight) + 1;
  const boxes = [...document.querySelectorAll(".day")];
  return boxes.filter((box) => hasGrown(box) || box.scrollWidth > box.clientWidth).map((box) => box.ariaLabel);
}

function wordsThatWrap() {
  const lineHeight = parseFloat(getComputedStyle(document.querySelector(".paper")).lineHeight);
  const words = [...document.querySelectorAll(".day > .item")];
  return words.filter((it) => it.offsetHeight > 1.5 * lineHeight).map((it) => it.textContent);
}

async function checkSheetCount(points) {
  // Pointing to a tick chart mustn't push the month on to another sheet.
  for (const hasChart of [false, true]) {
    await show(["bins on Tuesdays"], points, hasChart);
    for (const [name, paper] of Object.entries(papers)) {
      const sheets = (await printSheets(page, paper)).filter((sheet) => !(hasChart && sheet.text.startsWith("Tickchart")));
      assert.equal(sheets.length, points >= 24 ? 2 : 1, `sheets of ${name} at ${points} point`);
    }
  }
}

async function checkCrowdedMonth(points) {
  await show(crowded, points);
  assert.ok(await page.run(() => document.querySelector(".continued") !== null), "the month is crowded");
  for (const [name, paper] of Object.entries(papers)) {
    assert.ok((await printSheets(page, paper))[0].scale > 0.999, `shrunk on ${name} at ${points} point`);
  }

  await page.send("Emulation.setEmulatedMedia", { media: "print" });
  assert.deepEqual(await page.run(boxesThatOverflow), [], `boxes overflow at ${points} point`);
  await page.send("Emulation.setEmulatedMedia", { media: "" });
}

// At 28 point, four of these letters all but fill a box's line, if the page has their width right.
async function checkAccentedLetters() {
  const letters = Array.from({ length: 192 }, (_, at) => String.fromCharCode(0xc0 + at));
  await page.send("Emulation.setEmulatedMedia", { media: "print" });
  while (letters.length > 0) {
    await show(letters.splice(0, 30).map((it, at) => `${it.repeat(4)} September ${at + 1} 2029`), 28);
    assert.ok(await page.run(() => document.querySelector(".day > .item") !== null), "some are in boxes");
    assert.deepEqual(await page.run(wordsThatWrap), [], "words are wider than they were counted");
  }

  await page.send("Emulation.setEmulatedMedia", { media: "" });
}

async function checkScreen(points) {
  for (const selector of [".kind input", "button.item", ".masthead > div > button:last-child"]) {
    await page.run((it) => document.querySelector(it).click(), selector);
  }

  await page.waitFor("dialog");
  assert.ok((await page.run(smallestText)) > points - 0.01, `some text is under ${points} point`);
}

try {
  // This is as wide as US Letter prints, which is the narrower paper.
  await page.send("Emulation.setDeviceMetricsOverride", { width: 995, height: 800, deviceScaleFactor: 1, mobile: false });
  for (const points of [16, 18, 20, 24, 28]) {
    await checkSheetCount(points);
    await checkCrowdedMonth(points);
    await checkScreen(points);
  }

  await checkAccentedLetters();
} finally {
  await page.close();
}
