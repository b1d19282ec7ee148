// The simulated piano. A routine sends it commands and reads its sensors. Reading a sensor changes
// nothing, but any command may change what the sensors say.
import random

pub table Action | opcode: u8 | arity: Size {
  swell          | 0x60       | 1
  fade           | 0x61       | 2
  sustain        | 0x62       | 1
  soft           | 0x63       | 1
  tempo          | 0x64       | 1
  accent         | 0x65       | 2
  wait           | 0x66       | 1
}

pub table Sensor | opcode: u8 {
  loudness       | 0x50
  pedal          | 0x51
  beat           | 0x52
  lever          | 0x53
}

// `second` is there just for the actions that take two arguments.
pub data Command { action: Action, first: i32, second: i32? = none }

Command is Shown {
  fn text(self) -> Text {
    second = @second else return "{@action.name}({@first})"
    "{@action.name}({@first}, {second})"
  }
}

// The bellows, the pedal and the lever all travel from 0 to this.
const full_travel = 127

pub type Piano {
  pub readonly pianist: u32,
  loudness: i32 = 64,
  pedal: i32 = 0,
  beat: i32 = 0,
  pub readonly received: List<Command> = [],
}
  claim @loudness == loudness_after(@received)
  claim @pedal == pedal_after(@received)
  claim @beat == beat_after(@received)

// What a sensor says, as FORMAT.md has it. It depends only on the pianist and the commands so far.
pub spec fn reading(sensor: Sensor, pianist: u32, sent: [Command]) -> i32 {
  opaque

  match sensor {
    :loudness => loudness_after(sent)
    :pedal => pedal_after(sent)
    :beat => beat_after(sent)
    :lever => lever_position(pianist, beat_after(sent))
  }
}

spec fn loudness_after(sent: [Command]) -> i32 {
  last = sent.last() else return 64
  if last.action is :swell | :fade { return last.first.clamp(0, 127) }
  loudness_after(sent[..sent.size - 1])
}

spec fn pedal_after(sent: [Command]) -> i32 {
  last = sent.last() else return 0
  if last.action is :sustain {
    last.first.clamp(0, 127)
  } else {
    pedal_after(sent[..sent.size - 1])
  }
}

spec fn beat_after(sent: [Command]) -> i32 {
  last = sent.last() else return 0
  beats: i32 = match last.action {
    :wait => last.first
    :fade => last.second else 0
    else => 0
  }

  beat_after(sent[..sent.size - 1]) +% max(beats, 0)
}

// `pianist` is a seed that decides how the hand lever is moved as time passes.
pub fn Piano.new(pianist: u32) -> Piano { Piano { pianist } }

pub fn Piano.sense(self, sensor: Sensor) -> i32 {
  claim result == reading(sensor, @pianist, @received)

  match sensor {
    :loudness => @loudness
    :pedal => @pedal
    :beat => @beat
    :lever => lever_position(@pianist, @beat)
  }
}

fn lever_position(pianist: u32, beat: i32) -> i32 {
  claim 0 <= result <= 127

  var hand = random.stream(pianist, beat)
  i32(hand.below(full_travel + 1))
}

pub fn Piano.send(edit self, command: Command) {
  claim @received == old @received + [command] and @pianist == old @pianist

  @received.push(command)
  match command.action {
    :swell => @loudness = command.first.clamp(0, full_travel)
    :fade => {
      @loudness = command.first.clamp(0, full_travel)
      if command.second is some(beats) { pass_time(edit @beat, beats) }
    }
    :sustain => @pedal = command.first.clamp(0, full_travel)
    :wait => pass_time(edit @beat, command.first)
    :soft | :tempo | :accent => {}  // These are heard, but no sensor measures them.
  }
}

fn pass_time(edit beat: i32, beats: i32) {
  if beats > 0 { beat = beat +% beats }
}
