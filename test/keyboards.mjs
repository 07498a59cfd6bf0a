#!/usr/bin/env node
// Keys that a page test can't press: another layout's, and one that's let go in another window.
import assert from "node:assert/strict";
import { withPage } from "./chromium.mjs";

await withPage(async (page) => {
  const shown = async () => [await page.textOf("dialog h2, .replay .primary"), await page.textOf("#time dd")];

  async function driveAndPause() {
    await page.play(500);
    await page.hold("ArrowRight", 3_000);
    await page.click("Pause");
  }

  async function driveAndWatch() {
    await driveAndPause();
    await page.click("Watch it again");
    await page.play(2_000);
  }

  async function driveAndBrake() {
    await page.play(500);
    await page.hold("KeyS", 1_000, "r");
    assert.equal(await page.textOf(".lever small"), "0% | 40% | 0%");
  }

  // On Colemak, the key in the place of QWERTY's S types R. It brakes, and never starts over.
  await page.click("Drive the Via Appia");
  for (const [reach, expected] of [
    [driveAndPause, ["Festina lentePaused", "0:03 / 1:15"]],
    [driveAndWatch, ["Back", "0:02 / 1:15"]],
    [() => page.driveHasty(), ["S·P·Q·RVia Appia", "0:49 / 1:15"]],
    [driveAndBrake, ["", "0:01 / 1:15"]],
  ]) {
    await reach();
    await page.hold("KeyS", 0, "r");
    assert.deepEqual(await shown(), expected);

    // QWERTY's R starts over.
    await page.hold("KeyR", 0, "r");
    assert.deepEqual(await shown(), ["", "0:00 / 1:15"]);
  }

  // The brake's Space is never heard to lift, and a fresh one still carries on.
  await page.send("Input.dispatchKeyEvent", { type: "keyDown", code: "Space", key: " " });
  await page.click("Pause");
  await page.run(() => document.querySelector("dialog .primary").focus());
  await page.hold("Space", 0, " ");
  assert.equal(await page.textOf("dialog h2"), "");
});
