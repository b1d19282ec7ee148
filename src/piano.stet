// The simulated piano. A routine sends it commands and reads its sensors. Reading a sensor changes
// nothing, but any command may change what the sensors say.
import random

pub table Action | opcode: u8 | arity: Size {
  swell          | 0x60       | 1
  fade           | 0x61       | 2
  sustain        | 0x62       | 1
  soft           | 0x63       | 1
  tempo          | 0x64       | 1
  accent         | 0x65       | 2
  wait           | 0x66       | 1
}

pub table Sensor | opcode: u8 {
  loudness       | 0x50
  pedal          | 0x51
  beat           | 0x52
  lever          | 0x53
}

// `second` is there just for the actions that take two arguments.
pub data Command { action: Action, first: i32, second: i32? = none }

Command is Shown {
  fn text(self) -> Text {
    second = @second else return "{@action.name}({@first})"
    "{@action.name}({@first}, {second})"
  }
}

// The bellows, the pedal and the lever all travel from 0 to this.
const full_travel = 127

pub type Piano {
  pianist: u32,
  loudness: i32 = 64,
  pedal: i32 = 0,
  beat: i32 = 0,
  pub readonly received: List<Command> = [],
}

// `pianist` is a seed that decides how the hand lever is moved as time passes.
pub fn Piano.new(pianist: u32) -> Piano { Piano { pianist } }

pub fn Piano.sense(self, sensor: Sensor) -> i32 {
  match sensor {
    :loudness => @loudness
    :pedal => @pedal
    :beat => @beat
    :lever => {
      var hand = random.stream(@pianist, @beat)
      i32(hand.below(full_travel + 1))
    }
  }
}

pub fn Piano.send(edit self, command: Command) {
  @received.push(command)
  match command.action {
    :swell => @loudness = command.first.clamp(0, full_travel)
    :fade => {
      @loudness = command.first.clamp(0, full_travel)
      if command.second is some(beats) { @pass_time(beats) }
    }
    :sustain => @pedal = command.first.clamp(0, full_travel)
    :wait => @pass_time(command.first)
    :soft | :tempo | :accent => {}  // These are heard, but no sensor measures them.
  }
}

fn Piano.pass_time(edit self, beats: i32) {
  if beats > 0 { @beat = @beat +% beats }
}
