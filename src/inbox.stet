// The requests that one board has heard from the operator.
//
// The operator's line may reorder them, so one that comes ahead of its turn is set aside. It's
// released to the board once every earlier request for its output has been.
import ./offenses
import ./protocol { Output, Setting, Turn }

pub data Place { output: Output, turn: Int }

pub fn Place.previous(self) -> Place { Place { ..self, turn: @turn - 1 } }

pub fn place_of(setting: Setting) -> Place { Place { output: setting.output, turn: setting.turn } }

pub type Inbox {
  pub readonly released: Map<Place, Setting> = Map(),  // Oldest first.
  early: Map<Place, Setting> = Map(),
}
  claim every place, setting in @released { place == place_of(setting) }
  claim every place, setting in @early { place == place_of(setting) and not @released.has(place) }

  // Each output's requests are released in turn, and none is kept back once its turn has come.
  claim are_in_turn(@released.keys())
  claim every place, _ in @early { place.turn > 0 and not @released.has(place.previous()) }

spec fn are_in_turn(places: [Place]) -> Bool {
  every index, place in places { is_due(places[..index], place) }
}

spec fn is_due(places: [Place], place: Place) -> Bool {
  every earlier: Place {
    if earlier.output == place.output and 0 <= earlier.turn < place.turn { places.has(earlier) }
  }
}

pub fn Inbox.new() -> Inbox { Inbox {} }

// Whether the request has been heard and released.
pub fn Inbox.has(self, setting: Setting) -> Bool { @released.get(place_of(setting)) == setting }

// Returns an earlier request for the same output.
pub fn Inbox.earlier_than(self, setting: Setting, turn: Turn) -> Setting {
  proved require @has(setting), turn < setting.turn
  claim @has(result), result.output == setting.output, result.turn == turn

  @released[Place { output: setting.output, turn }]
}

// All of an output's earlier turns were released before this request.
pub proof fn released_in_turn(inbox: Inbox, index: Size) {
  require index < inbox.released.size

  spec settings = inbox.released.values()
  claim offenses.is_in_turn(settings[..index], settings[index])

  output = settings[index].output
  prove every turn in 0..settings[index].turn {
    offenses.has_turn(settings[..index], output, turn)
  } by {
    prove inbox.released.keys()[..index].has(Place { output, turn })
  }
}

// The request that was heard for this place, whether or not it has been released.
pub spec fn Inbox.heard_at(self, place: Place) -> Setting? {
  @released.get(place) else @early.get(place)
}

// It has heard this request too, unless its place was taken, and no other.
pub spec fn Inbox.adds_to(self, earlier: Inbox, setting: Setting) -> Bool {
  earlier.released.keys().is_prefix_of(@released.keys()) and every place: Place {
    if place == place_of(setting) and earlier.heard_at(place) is none {
      @heard_at(place) == setting
    } else {
      @heard_at(place) == earlier.heard_at(place)
    }
  }
}

pub fn Inbox.hear(edit self, setting: Setting) {
  claim @adds_to(old self, setting)

  var place = place_of(setting)
  if @released.has(place) or @early.has(place) { return }
  if place.turn > 0 and not @released.has(place.previous()) {
    @early[place] = setting
    return
  }

  @released[place] = setting
  place.turn += 1
  while @early.swap_remove(place) is some(next) {
    invariant every at, heard in @released { at == place_of(heard) }
    invariant every at, heard in @early { at == place_of(heard) and not @released.has(at) }
    invariant are_in_turn(@released.keys()), is_due(@released.keys(), place)
    invariant every at, _ in @early {
      at.turn > 0 and (at == place or not @released.has(at.previous()))
    }

    invariant @adds_to(old self, setting)
    decreases @early.size

    @released[place] = next
    place.turn += 1
  }
}
