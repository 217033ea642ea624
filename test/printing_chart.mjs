#!/usr/bin/env node
// Prints the tick chart at each letter size and on both papers, and reads each sheet back.
import assert from "node:assert/strict";
import { openSite } from "./support/chromium.mjs";
import { papers, printSheets } from "./support/pdf.mjs";

const today = 20826;
const weekdays = ["Thu", "Fri", "Sat", "Sun", "Mon", "Tue", "Wed"];
const title = "TickchartJanuary2027";
const names = ["Prednisolone acetate eye drops in the left eye", "Aspirin", "Cream", "Inhaler", "Rinse", "Spray", "Stretch", "Water"];

const ordinaryMonth = [
  "bins every other Tuesday, a day later after a holiday",
  "lunch with my niece on the last Friday except in August",
  "church on Sundays at 10:30 am",
  "hairdresser every 5 weeks from Jan 14 at 2pm",
  "Dr. Patel January 21 at 10:15 am",
  "bridge club on the first and third Wednesday at 2 pm",
  "pay the rent on the 1st of every month",
  "Joan's birthday on January 26",
  "order prescription every 28 days starting Jan 11",
  "blood pressure pill every morning",
];

const page = await openSite(process.env.SITE, "2027-01-08");

// `changes` are the first line's moves.
async function show(texts, points, { width = 995, changes = [] } = {}) {
  const context = { today, counted_from: today };
  const lines = texts.map((text, id) => [id, { text, context, changes: id === 0 ? changes : [] }]);
  const saved = { notebook: { lines, holidays: {} }, settings: { size: `pt${points}` } };
  await page.send("Emulation.setDeviceMetricsOverride", { width, height: 800, deviceScaleFactor: 1, mobile: false });
  await page.run((all) => Object.keys(all).forEach((key) => localStorage.setItem(key, JSON.stringify(all[key]))), saved);
  await page.load();
}

// This runs in the page.
function whatSticksOut() {
  const parts = [document.documentElement, ...document.querySelectorAll(".chart :is(table, th, td)")];
  return parts.filter((it) => it.scrollWidth > it.clientWidth + 1).map((it) => it.tagName);
}

async function checkNothingSticksOut(where) {
  for (const media of ["print", ""]) {
    // Paper is never as narrow as a phone.
    if (media === "print" && (await page.run(() => innerWidth < 995))) continue;
    await page.send("Emulation.setEmulatedMedia", { media });
    assert.deepEqual(await page.run(whatSticksOut), [], `something sticks out ${where}`);
  }
}

// Gives the chart's sheets, having checked what has to be true of any chart.
async function printChart(paper, points, where) {
  const sheets = await printSheets(page, paper);
  const chart = sheets.slice(sheets.findIndex((sheet) => sheet.text.includes(title)));
  assert.ok(sheets[points >= 24 ? 1 : 0].text.includes("Seetickchart"), `the calendar doesn't point to it ${where}`);
  for (const sheet of chart) {
    assert.ok(sheet.scale > 0.999 && sheet.points > points - 0.01, `shrunk ${where}`);
    assert.match(sheet.text, new RegExp(`^${title}[A-Z][a-z]{2}\\d`), `a sheet has no headings ${where}`);
    assert.ok(sheet.squares.every((side) => side > 26), `a square is under 7 mm ${where}`);
  }

  return chart;
}

const sum = (numbers) => numbers.reduce((a, b) => a + b, 0);
const times = (sheets, words) => sum(sheets.map((sheet) => sheet.text.split(words).length - 1));

async function checkOrdinaryMonth() {
  await show(ordinaryMonth, 18);
  for (const paper of Object.values(papers)) {
    assert.equal((await printSheets(page, paper)).length, 2);
    assert.deepEqual((await printChart(paper, 18, "in the ordinary month")).map((sheet) => sheet.squares.length), [31]);
  }
}

// Each row's name and each day's heading are on one sheet together, and so is their square.
function checkEveryRowAndDay(chart, moved, where) {
  const found = [];
  for (const sheet of chart) {
    let squares = 0;
    for (const part of sheet.text.split(title).slice(1)) {
      const dates = [...part.matchAll(/(Mon|Tue|Wed|Thu|Fri|Sat|Sun)(\d+)/g)].map(([, weekday, date]) => {
        assert.equal(weekday, weekdays[date % 7]);
        return Number(date);
      });
      const rows = part.replaceAll("moved", "").replace(/^([A-Z][a-z]{2}\d+)+/, "").match(/[A-Z][a-z]+,\dof6/g);
      found.push(...rows.flatMap((row) => dates.map((date) => `${row} ${date}`)));
      squares += rows.length * dates.length;
    }

    assert.equal(sheet.squares.length, squares, `a sheet's squares aren't those of its rows ${where}`);
  }

  const rows = names.flatMap((name) => [1, 2, 3, 4, 5, 6].map((at) => `${name.replaceAll(" ", "")},${at}of6`));
  const wanted = rows.flatMap((row) => Array.from({ length: 31 }, (_, at) => `${row} ${at + 1}`));
  assert.deepEqual(found.sort(), wanted.sort());
  assert.equal(found.length, 1488);
  assert.equal(times(chart, "moved"), moved);
}

// It's also printed from a phone, with January 1 moved to the 2nd, which makes the days wider.
async function checkFullChart(points) {
  const lines = names.map((name) => `${name} 6 times a day`);
  for (const [width, changes] of [[995, []], [390, []], [390, [[today - 7, { moved: today - 6 }]]]]) {
    await show(lines, points, { width, changes });
    const where = `at ${points} point, ${width} wide`;
    await checkNothingSticksOut(where);
    if (width === 390 && changes.length === 0) continue;
    for (const [name, paper] of Object.entries(papers)) {
      checkEveryRowAndDay(await printChart(paper, points, `${where}, on ${name}`), 6 * changes.length, where);
    }
  }
}

// The longest name, and a month's doses all moved to one day, each make a row taller than a sheet.
async function checkTallRows(points) {
  const changes = Array.from({ length: 30 }, (_, at) => [today - 6 + at, { moved: today - 7 }]);
  await show(["pills daily", `${"Q".repeat(390)} daily`], points, { width: 1000, changes });
  const where = `in tall rows at ${points} point`;
  await checkNothingSticksOut(where);
  const parts = await page.run(() => document.querySelectorAll(".chart table").length);
  for (const paper of Object.values(papers)) {
    const chart = await printChart(paper, points, where);
    assert.equal(sum(chart.map((sheet) => sheet.squares.length)), 62, `squares are lost ${where}`);
    assert.deepEqual([times(chart, "moved"), times(chart, "Q")], [30, 390 * parts], `words are lost ${where}`);
  }
}

try {
  await checkOrdinaryMonth();
  for (const points of [16, 18, 20, 24, 28]) await checkFullChart(points);
  for (const points of [16, 28]) await checkTallRows(points);
} finally {
  await page.close();
}
