// The requests that one board has heard from the operator.
//
// The operator's line may reorder them, so one that comes ahead of its turn is set aside. It's
// released to the board once every earlier request for its output has been.
import ./protocol { Output, Setting }

pub data Place { output: Output, turn: Int }

pub fn Place.previous(self) -> Place { Place { ..self, turn: @turn - 1 } }

pub fn place_of(setting: Setting) -> Place { Place { output: setting.output, turn: setting.turn } }

pub type Inbox {
  pub readonly released: Map<Place, Setting> = Map(),  // Oldest first.
  early: Map<Place, Setting> = Map(),
}

pub fn Inbox.new() -> Inbox { Inbox {} }

// Whether the request has been heard and released.
pub fn Inbox.has(self, setting: Setting) -> Bool { @released.get(place_of(setting)) == setting }

// The request that was heard for this place, whether or not it has been released.
pub spec fn Inbox.heard_at(self, place: Place) -> Setting? {
  @released.get(place) else @early.get(place)
}

// It has heard this request too, unless its place was taken, and no other.
pub spec fn Inbox.adds_to(self, earlier: Inbox, setting: Setting) -> Bool {
  earlier.released.keys().is_prefix_of(@released.keys()) and every place: Place {
    if place == place_of(setting) and earlier.heard_at(place) is none {
      @heard_at(place) == setting
    } else {
      @heard_at(place) == earlier.heard_at(place)
    }
  }
}

pub fn Inbox.hear(edit self, setting: Setting) {
  claim @adds_to(old self, setting)

  var place = place_of(setting)
  if @released.has(place) or @early.has(place) { return }
  if place.turn > 0 and not @released.has(place.previous()) {
    @early[place] = setting
    return
  }

  @released[place] = setting
  place.turn += 1
  while @early.swap_remove(place) is some(next) {
    @released[place] = next
    place.turn += 1
  }
}
