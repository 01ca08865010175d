// Runs on the audio thread, so that no sample is lost however busy the machine is.
registerProcessor("recorder", class extends AudioWorkletProcessor {
  process([channels]) {
    const silence = new Float32Array(128);
    this.port.postMessage([channels[0] ?? silence, channels[1] ?? silence]);
    return true;
  }
});
