// Runs before the page does, and records whatever the page sends to its speakers.
window.microphone = { left: [], right: [], rate: 0, isHeldBack: false };

{
  const speakersOf = Object.getOwnPropertyDescriptor(BaseAudioContext.prototype, "destination").get;

  window.AudioContext = class extends AudioContext {
    #output = new GainNode(this);

    get destination() { return this.#output; }

    constructor(options) {
      super(options);
      microphone.rate = this.sampleRate;
      const load = this.audioWorklet.addModule.bind(this.audioWorklet);
      const recording = load("/recorder.js").then(() => {
        const recorder = new AudioWorkletNode(this, "recorder", { channelCountMode: "explicit" });
        recorder.port.onmessage = ({ data: [left, right] }) => {
          microphone.left.push(...left);
          microphone.right.push(...right);
        };
        this.#output.connect(recorder).connect(speakersOf.call(this));
      });

      // The page's sound waits for the recorder, and for as long as a test holds it back.
      this.audioWorklet.addModule = async (...script) => {
        await recording;
        while (microphone.isHeldBack) await new Promise(go => setTimeout(go, 10));
        return load(...script);
      };
    }
  };
}

// A tab that's behind another gets no frames, but its sound goes on.
{
  const requestFrame = requestAnimationFrame;
  let isBehind = false;
  window.requestAnimationFrame = draw => requestFrame(time => isBehind || draw(time));
  window.goBehind = () => {
    isBehind = true;
    dispatchEvent(new Event("blur"));
  };
}
