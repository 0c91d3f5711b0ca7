// Every sound is made here, from tones and filtered noise.
import browser
import random
import storage
import ./rules/sheet { Event }

pub live is_on = storage.slot("sound", true)

// The three noises run all the time, and are silent until they're swelled.
data Studio { context: AudioContext, rub: GainNode, sigh: GainNode, crackle: GainNode }

var studio: Studio? = none

// A browser allows sound only after a gesture, and for a finger that means once it has lifted.
pub fn wake() {
  if not @is_on.value or not window.supports("AudioContext") { return }
  if @studio is none { @studio = open_studio() }
  if @studio is some(open) { resume(open.context) }
}

action resume(context: AudioContext) {
  restart if running

  await context.resume() catch _ {}
}

pub fn toggle() {
  @is_on.set(not @is_on.value)
  wake()
}

// `speed` is in spots a second.
pub fn rub(speed: F64) {
  open = audible_studio() else return
  swell(open.rub, min(0.0025 * speed, 0.14), 0.05)
}

pub fn play(event: Event) {
  open = audible_studio() else return
  match event {
    :split => glide(open.context, from: 260.0, to: 520.0, seconds: 0.1)
    :merge => glide(open.context, from: 300.0, to: 120.0, seconds: 0.18)
    :sigh(_, units) => swell(open.sigh, min(0.06 + 0.02 * F64(units), 0.25), 0.14)
    :crease => swell(open.crackle, 0.6, 0.03)
  }
}

// Plays one rising note for each star.
pub fn chime(stars: Int) {
  open = audible_studio() else return
  for index, pitch in [523.25, 659.25, 783.99][..stars] {
    glide(open.context, from: pitch, to: pitch, seconds: 1.2, delay: 0.35 + 0.16 * F64(index))
  }
}

fn audible_studio() -> Studio? {
  if @is_on.value { @studio } else { none }
}

fn open_studio() -> Studio {
  context = AudioContext()
  noise = AudioBuffer(length: 44100, sample_rate: 44100)
  var rng = random.new(1)
  noise.copy_to_channel(List.filled_by(noise.length, _ => F32(2.0 * rng.float() - 1.0)), 0)
  Studio {
    context,
    rub: filtered(context, noise, 650.0),
    sigh: filtered(context, noise, 1900.0),
    crackle: filtered(context, noise, 4200.0),
  }
}

fn filtered(context: AudioContext, noise: AudioBuffer, frequency: F64) -> GainNode {
  source = AudioBufferSourceNode(context, buffer: noise, loop_value: true)
  filter = BiquadFilterNode(context, frequency: frequency, q: 1.2, type: :bandpass)
  volume = GainNode(context, gain: 0)
  source.connect(filter)
  filter.connect(volume)
  volume.connect(context.destination)
  source.start()
  volume
}

// The fade is scheduled with the swell, so a noise dies away even if the frames stop.
fn swell(volume: GainNode, level: F64, fade_seconds: F64) {
  now = volume.context.current_time
  volume.gain.cancel_scheduled_values(now)
  volume.gain.set_target_at_time(level, now, 0.015)
  volume.gain.set_target_at_time(0, now + 0.05, fade_seconds)
}

fn glide(context: AudioContext, from: F64, to: F64, seconds: F64, delay: F64 = 0.0) {
  start = context.current_time + delay
  tone = OscillatorNode(context)
  tone.frequency.set_value_at_time(from, start)
  tone.frequency.exponential_ramp_to_value_at_time(to, start + seconds)
  volume = GainNode(context)
  volume.gain.set_value_at_time(0.14, start)
  volume.gain.exponential_ramp_to_value_at_time(0.001, start + seconds)
  tone.connect(volume)
  volume.connect(context.destination)
  tone.start(start)
  tone.stop(start + seconds)
}
