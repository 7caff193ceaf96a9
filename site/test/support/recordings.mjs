import fs from "node:fs";
import path from "node:path";

// Writes a 16-bit WAV. `sampleAt` is given a time in seconds and a channel, and returns -1 to 1.
export function writeWav(file, { seconds, rate, channels = 1 }, sampleAt) {
  const size = Math.round(seconds * rate) * channels * 2;
  const bytes = Buffer.alloc(44 + size);
  bytes.write("RIFF....WAVEfmt ");
  bytes.writeUInt32LE(36 + size, 4);
  bytes.writeUInt32LE(16, 16);
  bytes.writeUInt16LE(1, 20);
  bytes.writeUInt16LE(channels, 22);
  bytes.writeUInt32LE(rate, 24);
  bytes.writeUInt32LE(rate * channels * 2, 28);
  bytes.writeUInt16LE(channels * 2, 32);
  bytes.writeUInt16LE(16, 34);
  bytes.write("data", 36);
  bytes.writeUInt32LE(size, 40);
  for (let i = 0; i < size / 2; i++) {
    const sample = sampleAt(Math.floor(i / channels) / rate, i % channels);
    bytes.writeInt16LE(Math.round(sample * 32767), 44 + 2 * i);
  }

  fs.writeFileSync(file, bytes);
  return file;
}

export async function loadRecording(tab, file) {
  await tab.click("Recording");
  await tab.chooseFile("dialog input[type=file]", file);
  await tab.expectText("#recording-name", path.basename(file));
  await tab.click("Done");
}
