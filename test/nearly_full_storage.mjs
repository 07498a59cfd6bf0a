#!/usr/bin/env node
// A best journey that there's no room for is told of, though its record was saved.
import assert from "node:assert/strict";
import { withPage } from "./chromium.mjs";

// The new record is shorter than this one, so it fits where the journey doesn't.
function fillStorage() {
  localStorage.setItem("records", `{"lines":{"appia":{"wreaths":1,"broken":16,"seconds":42}}}`);
  let filler = "";
  for (let size = 2 ** 23; size >= 1; size /= 2) {
    try {
      localStorage.setItem("filler", filler + "x".repeat(size));
      filler += "x".repeat(size);
    } catch {
      // That didn't fit, so half as much is tried.
    }
  }
}

await withPage(async (page) => {
  await page.run(fillStorage);
  await page.click("Drive the Via Appia");
  await page.driveHasty();
  assert.deepEqual(
    await page.run(() => ["records", "journey/appia"].map((key) => localStorage.getItem(key))),
    [`{"lines":{"appia":{"wreaths":1,"broken":5,"seconds":49}}}`, null],
  );
  assert.equal(await page.textOf("dialog [role=alert] p"), "Your changes couldn't be saved on this device.");
});
