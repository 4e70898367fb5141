// The squelch of a lump, the clink of a bowl and the ring of a fired tile.
import browser
import storage
import ./game
import ./ride { Status }
import ./yard { Yard }
import ./yards

pub type Noise = squelch(pressed: Int) | clink | thud | ring

// This is a port so that a test can listen.
pub port Speaker {
  make(noise: Noise)
}

live saved_choice = storage.slot("sound", true)
pub live is_on = @saved_choice.value

var audio: AudioContext? = none

data Progress { opening: Int, yard: Yard, pressed: Int, status: Status }

live progress = Progress {
  opening: yards.opening_count,
  yard: game.level.yard,
  pressed: game.ride.pressed_count(),
  status: game.ride.status,
}

var last_heard = @progress

pub fn toggle() { @saved_choice.set(not @is_on) }

// A browser only lets sound begin at a key, a mouse's press or a finger's lift, so those call this.
pub action wake() {
  restart if running

  if @audio is none and @is_on and window.supports("AudioContext") { @audio = AudioContext() }
  if @audio is some(audio) and audio.state != :running {
    // The game is just as playable in silence.
    await audio.resume() catch _ {}
  }
}

task hear_ride {
  restart on @progress

  before = replace(edit @last_heard, @progress)

  // A yard that has just been opened or edited has a different ride, to which nothing has happened.
  if @progress.opening != before.opening or @progress.yard != before.yard { return }
  if @progress.pressed > before.pressed { sound(:squelch(@progress.pressed)) }
  if @progress.status == before.status { return }
  match @progress.status {
    :rolling => return
    :stopped(:hit_bowl(_, _)) => sound(:clink)
    :stopped(_) => sound(:thud)
    :finished => sound(:ring)
  }
}

fn sound(noise: Noise) {
  if @is_on { Speaker.make(noise) }
}

pub data WebAudio {}

pub WebAudio is Speaker {
  fn make(self, noise: Noise) {
    match noise {
      // Each lump squelches a little higher than the last.
      :squelch(pressed) => play(150.0 + 35.0 * F64(pressed), 0.22, bend: 2.6)
      :clink => play_run([2350.0, 3120.0, 1870.0], 0.04, 0.12)
      :thud => play(160.0, 0.2, bend: 0.4)
      :ring => play_run([523.3, 659.3, 784.0, 1046.5], 0.11, 1.2)
    }
  }
}

fn play_run(pitches: [F64], gap: F64, seconds: F64) {
  for i, hertz in pitches { play(hertz, seconds, delay: gap * F64(i)) }
}

// Plays a note that dies away, while its pitch slides to `bend` times what it was.
fn play(hertz: F64, seconds: F64, bend: F64 = 1.0, delay: F64 = 0.0) {
  context = @audio else return
  if context.state != :running { return }

  start = context.current_time + delay
  tone = OscillatorNode(context, type: :triangle)
  tone.frequency.set_value_at_time(hertz, start)
  tone.frequency.exponential_ramp_to_value_at_time(hertz * bend, start + seconds)
  volume = GainNode(context)
  volume.gain.set_value_at_time(0.15, start)
  volume.gain.exponential_ramp_to_value_at_time(0.001, start + seconds)
  tone.connect(volume)
  volume.connect(context.destination)
  tone.start(start)
  tone.stop(start + seconds)
}
