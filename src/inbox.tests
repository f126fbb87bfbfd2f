import random
import ./requests
import ./samples { fan, fan_off, fan_up, pump }

test "a request waits for the earlier ones for its own output, and for no others" {
  var inbox = Inbox.new()
  for setting in [fan_off, pump, fan, fan_off] { inbox.hear(setting) }
  expect inbox.released.values() == [pump, fan] and not inbox.has(fan_off)
  inbox.hear(fan_up)
  expect inbox.released.values() == [pump, fan, fan_up, fan_off] and inbox.has(fan_off)
  expect not inbox.has(Setting { ..fan_off, level: 1 })
}

test "each output's requests are released in order, however they arrive" (seed: u64) {
  asked = requests.made_up(30).map(request => request.setting)
  var arrivals = asked + asked, inbox = Inbox.new(), rng = random.new(seed)
  rng.shuffle(edit arrivals)
  for setting in arrivals { inbox.hear(setting) }
  expect inbox.released.values().group_by(setting => setting.output)
    == asked.group_by(setting => setting.output)
}
