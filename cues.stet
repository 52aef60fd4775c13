// Turns prompts and events into lights and chimes. Each chime plays once, and nothing gets faster
// or louder as time passes, so a player is never hurried.
import ./moves { Squares }
import ./referee { Event, Prompt, PromptKind }
import ./sensor { Span }

// One flash a second is well under the three that can trouble photosensitive players.
const blink_period = 1s
const blink_on_time = 600ms

// The lights also follow the board, which can change at any rate. Holding each change for this long
// keeps them to two flashes a second.
const hold_time = 250ms
const note_time = 200ms

// Each chime's notes, in hertz. A mistake gets a low falling pair, and not a buzz.
pub table Chime | notes: [u16] {
  accepted      | [523, 659, 784]
  taken_back    | [784, 659, 523]
  restored      | [392, 523]
  question      | [587, 784]
  repair        | [392, 330]
}

pub type Cues {
  // The kind of prompt that was last shown.
  shown: PromptKind = :ready,
  // A chime begins at the step after it's queued, so its first note is never skipped.
  queued: Chime? = none,
  playing: Chime? = none,
  played_for: Duration = 0s,
  // This keeps running when the prompt changes, so that a change never speeds up the blinking.
  pub readonly blink_time: Duration = 0s,
  pub readonly lights: Squares = 0,
  // How much longer the lights have to stay as they are.
  pub readonly hold_left: Span = 0s,
}

pub fn Cues.new() -> Cues { Cues {} }

pub fn Cues.announce(edit self, event: Event) {
  @queued = match event {
    :accepted(_) => :accepted
    :taken_back => :taken_back
    :restored => :restored
  }
}

pub fn Cues.step(edit self, prompt: Prompt, elapsed: Span, is_dozing: Bool) {
  @blink_time = (@blink_time + elapsed % blink_period) % blink_period
  @hold_left = max(@hold_left - elapsed, 0s)

  // Dozing doesn't wait for a hold. What's left of it goes to the dark, so a flash is no quicker.
  lights = if is_dozing { 0 } else { @lights_for(prompt) }
  if lights != @lights and (@hold_left == 0s or is_dozing) {
    @lights = lights
    @hold_left += hold_time
  }

  introduction = if prompt.kind != @shown { chime_for(prompt.kind) } else { none }
  @shown = prompt.kind
  if (@queued.take() else introduction) is some(chime) {
    @playing = chime
    @played_for = 0s
  } else if @playing is not none {
    @played_for += elapsed
  }
}

table chime_for(kind: PromptKind) -> Chime? {
  :ready or :moving    => none
  :confirm or :choose  => :question
  :repair or :wobbling => :repair
}

// Pieces to lift blink, and squares to fill are steady. Nothing blinks while a player is thinking.
fn Cues.lights_for(self, prompt: Prompt) -> Squares {
  shows_lifts = prompt.kind == :ready or @blink_time < blink_on_time
  if shows_lifts { prompt.lift | prompt.place } else { prompt.place }
}

// Returns the pitch that should be sounding, in hertz, or none for silence.
pub fn Cues.tone(self) -> u16? {
  chime = try @playing
  chime.notes.get(@played_for / note_time)
}
