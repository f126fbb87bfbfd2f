// What the operator asks for and when, and one setting that it never does.
import ./protocol { Output, Percent, Setting, Tick, Turn }

// A request that has yet to be given its turn.
pub data Wish { tick: Tick, output: Output, level: Percent }

pub data Request { tick: Tick, setting: Setting }

// The operator numbers each output's requests, so that a board can tell what order they were in.
pub fn numbered(wishes: [Wish]) -> List<Request> {
  var requests = List<Request>()
  var turns = Map<Output, Turn>(), counts = Map<(Output, Percent), Size>()
  for wish in wishes {
    Wish { tick, output, level } = wish
    turn = turns.get(output) else 0
    repeats = counts.get((output, level)) else 0
    requests.push(Request { tick, setting: Setting { output, level, turn, repeats } })
    turns[output] = turn + 1
    counts[(output, level)] = repeats + 1
  }

  requests
}

// A play begins here, so a late first request only moves it along in time.
pub fn first_tick(requests: [Request]) -> Tick { requests.first()?.tick else 0 }

pub fn output_named(name: Str) -> Output { Output.named(name) else panic("not an output's name") }

const usual_outputs: List<Output> =
  ["fan", "pump", "valve", "heater"].map(name => output_named(name))

const level_count = 101

pub const unasked = Setting { output: output_named("brake"), level: 100 }

// Asks at tick 0 for each level of each output once, in a scrambled order, and then starts over.
pub fn made_up(count: Size) -> List<Request> {
  numbered(List.filled_by(count, index => Wish {
    tick: 0,
    output: usual_outputs[index % usual_outputs.size],
    level: (40 + 37 * index) % level_count,
  }))
}

expect made_up(9).map(request => request.setting.turn) == [0, 0, 0, 0, 1, 1, 1, 1, 2]
