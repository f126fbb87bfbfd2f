// The operator's job: what it asks for and when, and which links go down meanwhile.
import ./network { Outage }
import ./protocol { BoardId, Output, Percent, Tick, all_boards }
import ./requests { Request, Wish }
import ./wording

const last_tick = 1_000_000
const blanks = ascii_set(" \t")
const line_ends = ascii_set("\r\n")
const byte_order_mark = "\u{feff}"

pub data Schedule {
  requests: List<Request>,  // In the order asked.
  outages: List<Outage> = [],
}

pub fn made_up(count: Size) -> Schedule { Schedule { requests: requests.made_up(count) } }

pub data InvalidLine { number: Int }

// A line ends at LF, at CR LF or at a lone CR.
pub fn parse(file: [u8]) -> Schedule {
  text = (file.strip_prefix(byte_order_mark) else file).replace("\r\n", "\n")
  var wishes = List<Wish>(), outages = List<Outage>()
  for index, line in text.split_in(line_ends) {
    words = line.split_in(blanks).filter(word => not word.is_empty())
    if words.is_empty() or words[0].starts_with("#") { continue }
    if parse_wish(words) is some(wish) {
      wishes.push(wish)
    } else {
      outage = parse_outage(words) else fail InvalidLine { number: index + 1 }
      outages.push(outage)
    }
  }

  // The sort is stable, so one tick's requests stay in the order of their lines.
  wishes.sort_by_int(wish => wish.tick)
  Schedule { requests: requests.numbered(wishes), outages }
}

// Reads a line such as "150 heater=0" or "150 heater=0 urgent".
fn parse_wish(words: [[u8]]) -> Wish? {
  is_urgent = words is [_, _, "urgent"]
  [tick, setting] = (if is_urgent { words[..2] } else { words }) else return none
  (name, some(level)) = setting.cut('=') else return none
  Wish {
    tick: try parse_tick(tick),
    output: try Output.named(name),
    level: try Percent.of(try level.parse_digits(10)),
    is_urgent,
  }
}

// Reads a line such as "10 down A C until 60".
fn parse_outage(words: [[u8]]) -> Outage? {
  [from, "down", one, other, "until", until] = words else return none
  outage = Outage {
    one: try parse_board(one),
    other: try parse_board(other),
    from: try parse_tick(from),
    until: try parse_tick(until),
  }

  if outage.one != outage.other and outage.from < outage.until { outage } else { none }
}

fn parse_tick(word: [u8]) -> Tick? {
  tick = try word.parse_digits(10)
  if tick <= last_tick { tick } else { none }
}

fn parse_board(word: [u8]) -> BoardId? {
  all_boards.first_where(id => wording.name(id).bytes == word)
}
