// A whole show, written out in advance.
import buzzer { Bounce, Command, Settings, Studio, millisecond }

pub type Action = press(Size, List<Bounce>) | command(Command)
pub data Input { at: Int, action: Action }
pub data Show { cables: List<u32>, settings: Settings, inputs: List<Input> }

pub fn give(edit studio: Studio, input: Input) {
  match input.action {
    :press(podium, bounces) => studio.press(podium, input.at, bounces, hold: millisecond)
    :command(command) => studio.command(command, input.at)
  }
}
