// The settings that the operator asks for, which are made up, and one that it never does.
import ./protocol { Output, Setting }

const outputs = [Output.fan, :pump, :valve, :heater]
const level_count = 101

pub const unasked = Setting { request: 0, output: :brake, level: 100 }

// The operator asks for each level of each output once, in a scrambled order, and then starts over.
pub fn setting_for(request: Size) -> Setting {
  claim result.output != unasked.output

  Setting {
    request,
    output: outputs[request % outputs.size],
    level: (40 + 37 * request) % level_count,
  }
}

// This is 1 for the first request for an output and a level, 2 for the second, and so on.
pub fn round_of(setting: Setting) -> Int { setting.request / (outputs.size * level_count) + 1 }
