// The train's noises, which are made on the spot from tones and hiss.
import browser
import storage
import ./happenings { Happening }
import ./saving

live muted = storage.slot("muted", false, shows_notice: false)

pub live is_on = not @muted.value

data Speaker { context: AudioContext, output: DynamicsCompressorNode, hiss: AudioBuffer }

var speaker: Speaker? = none

// A browser allows sound only after a click or a key press, so this is called from one.
pub action wake() {
  skip if running

  if @speaker is none and window.supports("AudioContext") { @speaker = new_speaker() }
  context = @speaker?.context else return

  // If the browser refuses, the game is only silent.
  await context.resume() catch _ {}
}

fn new_speaker() -> Speaker {
  context = AudioContext()

  // In a pile-up, a dozen sounds come at once.
  output = DynamicsCompressorNode(context)
  output.connect(context.destination)

  samples = List.filled_by(22_050, _ => F32(F64(Random.below(2_001) - 1_000) / 1_000.0))
  hiss = AudioBuffer(length: samples.size, sample_rate: 44_100)
  hiss.copy_to_channel(Float32Array(samples), 0)
  Speaker { context, output, hiss }
}

pub fn toggle() {
  @muted.set(@is_on)
  saving.note(:sound, not @muted.has_failed)
  wake()
}

pub fn play(happening: Happening) {
  match happening {
    // Each coupling rings a little lower than the one ahead, so the wave can be heard to travel.
    :snatch(car, speed) => {
      for pitch in [1_180.0, 1_730.0] {
        tone(:triangle, pitch * 0.96.powi(car), loudness(speed) * 0.4, 0.14)
      }

      hiss(3_200.0, loudness(speed), 0.06)
    }
    :bump(car, speed) => {
      tone(:triangle, 170.0 * 0.96.powi(car), loudness(speed), 0.16, glide: 0.5)
      hiss(600.0, loudness(speed), 0.07)
    }
    :snap(_) => {
      tone(:sawtooth, 900.0, 0.3, 0.5, glide: 0.2)
      hiss(2_400.0, 0.8, 0.2)
    }
    :rehook(_) => notes(:triangle, [660.0, 880.0])
    :breakage(_, _) => {
      hiss(5_200.0, 0.45, 0.25)
      for n in 0..3 {
        tone(:sine, 2_200.0 + F64(Random.below(2_400)), 0.07, 0.08, delay: 0.05 * F64(n))
      }
    }
    :tumble(_) => tone(:sawtooth, 260.0, 0.09, 0.4, glide: 0.55)
    :delivery(_, _) => notes(:sawtooth, [293.7, 392.0, 493.9, 587.3])
    :fetch(_, _) => {}
    :chuff(strength) => hiss(700.0 + 400.0 * strength, 0.06 + 0.25 * strength, 0.17)
  }
}

pub fn whistle() {
  for pitch in [587.3, 740.0, 880.0] { tone(:triangle, pitch, 0.12, 1.1, glide: 1.03) }
  hiss(2_600.0, 0.12, 0.5)
}

fn loudness(speed: F64) -> F64 { min(0.01 + 0.16 * speed, 0.6) }

fn notes(shape: OscillatorType, pitches: [F64]) {
  for i, pitch in pitches { tone(shape, pitch, 0.1, 0.45, delay: 0.13 * F64(i)) }
}

// `glide` is what the pitch has been multiplied by at the end.
fn tone(
  shape: OscillatorType,
  pitch: F64,
  volume: F64,
  seconds: F64,
  glide: F64 = 1.0,
  delay: F64 = 0.0,
) {
  out = listening() else return
  start = out.context.current_time + delay
  source = OscillatorNode(out.context, type: shape)
  source.frequency.set_value_at_time(pitch, start)
  source.frequency.exponential_ramp_to_value_at_time(pitch * glide, start + seconds)
  source.connect(fading(out, volume, start, seconds))
  source.start(start)
  source.stop(start + seconds)
}

fn hiss(pitch: F64, volume: F64, seconds: F64) {
  out = listening() else return
  start = out.context.current_time
  source = AudioBufferSourceNode(out.context, buffer: out.hiss)
  filter = BiquadFilterNode(out.context, type: :bandpass, frequency: pitch)
  source.connect(filter)
  filter.connect(fading(out, volume, start, seconds))
  source.start(start)
  source.stop(start + seconds)
}

fn listening() -> Speaker? {
  if @is_on { @speaker } else { none }
}

fn fading(to: Speaker, volume: F64, start: F64, seconds: F64) -> GainNode {
  fader = GainNode(to.context)
  fader.gain.set_value_at_time(volume, start)
  fader.gain.exponential_ramp_to_value_at_time(0.001, start + seconds)
  fader.connect(to.output)
  fader
}
