// Plays the built page in Chromium, and records the sound that it makes.
import { sampleRate } from "./ear.mjs";
import { openVisitor } from "./visitor.mjs";

// This runs in the page. It puts a tape in place of the speakers, and the tape moves only when it's
// told to, so a slow machine records the same sound. As on a phone, the page has to wake it.
function installTape(sampleRate, seconds) {
  window.AudioContext = class extends OfflineAudioContext {
    state = "suspended";

    constructor() {
      super(1, seconds * sampleRate, sampleRate);
      window.tape = this;
    }

    async resume() { this.state = "running"; }

    async runFor(time) {
      if (this.state !== "running") throw new Error("the page never woke its sound");
      const paused = this.suspend(this.currentTime + time);
      if (this.recording) super.resume();
      else this.recording = this.startRendering();
      await paused;
      return Math.round(this.currentTime * sampleRate);
    }

    async cut(takes) {
      super.resume();
      const samples = (await this.recording).getChannelData(0);
      return takes.map(([from, to]) => Array.from(samples.subarray(from, to)));
    }
  };
}

export async function openStudio(site) {
  const { inPage, nextFrame, load, close, text, keyDown, keyUp, pointOn, mouse, clickAt } =
    await openVisitor(site, { wantsLessMotion: false });

  // It aims low, since the sharps cover the tops of the other keys.
  const lowOn = label => pointOn(label, 0.8);

  // Opens the page afresh, and returns the samples that each of `play`'s calls of `listen` heard.
  async function record(play, tapeSeconds = 30) {
    await load();
    await inPage(installTape, sampleRate, tapeSeconds);

    const takes = [];
    await play({
      keyDown,
      keyUp,
      text,
      hold: async label => mouse("mousePressed", await lowOn(label)),
      release: async label => mouse("mouseReleased", await lowOn(label)),
      click: async label => clickAt(await lowOn(label)),

      // The usual delay waits out the echo of what came before, and the mellowing of a new note's
      // tone, which drags its pitch by a fraction of a cent.
      async listen({ delay = 2, seconds = 1 } = {}) {
        await nextFrame();
        const from = await inPage(time => tape.runFor(time), delay);
        takes.push([from, await inPage(time => tape.runFor(time), seconds)]);
      },
    });

    return inPage(takes => tape.cut(takes), takes);
  }

  return { record, close };
}
