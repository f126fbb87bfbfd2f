// What the operator asks for and when, and one setting that it never does.
import ./protocol { Output, Percent, Setting, Tick, Turn }

// A request that has yet to be given its turn.
pub data Wish { tick: Tick, output: Output, level: Percent, is_urgent: Bool = false }

pub data Request { tick: Tick, setting: Setting }

// Of two requests for one output, the later has the later turn.
pub spec fn is_numbered(job: [Request]) -> Bool {
  every later, second in job {
    every first in job[..later] {
      first.setting.output != second.setting.output or first.setting.turn < second.setting.turn
    }
  }
}

spec fn are_for(job: [Request], wishes: [Wish]) -> Bool {
  job.size == wishes.size and every index, request in job {
    Setting { output, level, is_urgent, .. } = request.setting
    wishes[index] == Wish { tick: request.tick, output, level, is_urgent }
  }
}

// The operator numbers each output's requests, so that a board can tell what order they were in.
pub fn numbered(wishes: [Wish]) -> List<Request> {
  claim is_numbered(result), are_for(result, wishes)

  var requests = List<Request>()
  var turns = Map<Output, Turn>(), counts = Map<(Output, Percent), Size>()
  for wish in wishes {
    invariant every request in requests {
      request.setting.turn < (turns.get(request.setting.output) else 0)
    }

    Wish { tick, output, level, is_urgent } = wish
    turn = turns.get(output) else 0
    repeats = counts.get((output, level)) else 0
    requests.push(Request { tick, setting: Setting { output, level, is_urgent, turn, repeats } })
    turns[output] = turn + 1
    counts[(output, level)] = repeats + 1
  }

  requests
}

// A play begins here, so a late first request only moves it along in time.
pub fn first_tick(requests: [Request]) -> Tick { requests.first()?.tick else 0 }

pub fn output_named(name: Str) -> Output { Output.named(name) else panic("not an output's name") }

const usual_outputs: List<Output> =
  ["fan", "pump", "valve", "heater"].map(name => output_named(name))

const level_count = 101

// Asks at tick 0 for each level of each output once, in a scrambled order, and then starts over.
pub fn made_up(count: Size) -> List<Request> {
  numbered(List.filled_by(count, index => Wish {
    tick: 0,
    output: usual_outputs[index % usual_outputs.size],
    level: u8((40 + 37 * index) % level_count),
  }))
}

// Returns brake=100, or if that's asked for, a lower level, and then one of brakea, brakeb and so
// on.
pub fn unasked(requests: [Request]) -> Setting {
  claim every request in requests {
    request.setting.output != result.output or request.setting.level != result.level
  }

  asked = Set.of(requests.map(request => (request.setting.output, request.setting.level)))
  var attempt: Size = 0
  loop {
    output = output_named("brake{suffix(attempt / level_count)}")
    level: Percent = u8(100 - attempt % level_count)
    if not asked.has((output, level)) { return Setting { output, level } }
    attempt += 1
  }
}

// Each number has its own: nothing, then a to z, and then longer ones.
fn suffix(number: Size) -> Text {
  var letters = "", left = number
  while left > 0 {
    letters.push('a' + u8((left - 1) % 26))
    left = (left - 1) / 26
  }

  letters
}

test "something is left to invent, however much is asked for" {
  var wishes = List<Wish>(), invented = List<Text>()
  for _ in 0..102 {
    setting = unasked(numbered(wishes))
    wishes.push(Wish { tick: 0, output: setting.output, level: setting.level })
    invented.push("{setting.output.name()}={setting.level}")
  }

  expect invented is ["brake=100", "brake=99", .., "brake=0", "brakea=100"]
}

expect made_up(9).map(request => request.setting.turn) == [0, 0, 0, 0, 1, 1, 1, 1, 2]
