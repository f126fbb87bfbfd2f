import ./samples { a, c }

fn asked_in(text: Str) -> List<Text> {
  parse(text).requests.map(request => "{request.tick} {wording.of_setting(request.setting)}")
}

test "requests are asked in order of tick, and then of line" {
  expect asked_in("9 fan=40\n2 pump=1\n2 fan=87\n2 fan=40\n")
    == ["2 pump=1", "2 fan=87", "2 fan=40", "9 fan=40(2)"]
}

test "blanks, comments and CRLF are allowed" {
  expect asked_in("# A kiln.\r\n\r\n \t\n  #0 a=1\n\t0 \t fan=040 \r\n1 down=0")
    == ["0 fan=40", "1 down=0"]
  expect parse(each("", "\n", "#")) == Schedule { requests: [] }
  expect parse(['#', 0xff]) == Schedule { requests: [] }
}

test "a request may be marked urgent, and repeats with or without the mark" {
  text = "0 fan=40\n1 fan=40\turgent \r\n2 urgent=5\n3 fan=40\n4 urgent=5 urgent"
  expect asked_in(text) == ["0 fan=40", "1 fan=40(2)", "2 urgent=5", "3 fan=40(3)", "4 urgent=5(2)"]
  expect parse(text).requests.map(request => request.setting.is_urgent)
    == [false, true, false, false, true]
}

test "each limit can be reached" {
  expect asked_in("1000000 abcdefghijklmnoz=100") == ["1000000 abcdefghijklmnoz=100"]
  expect parse("999999 down C A until 1000000").outages
    == [Outage { one: c, other: a, from: 999_999, until: 1_000_000 }]
}

test "the first wrong line is named" {
  wrong = each(
    "0",
    "fan=1",
    "0 fan",
    "0 fan=",
    "0 =1",
    "0 fan=101",
    "0 fan=256",
    "0 fan=-0",
    "0 fan=+1",
    "0 fan=1=1",
    "0 fan = 1",
    "0 Fan=1",
    "0 fan2=1",
    "0 fän=1",
    "0 abcdefghijklmnopq=1",
    "-1 fan=1",
    "+1 fan=1",
    "1000001 fan=1",
    "99999999999999999999 fan=1",
    "1,000 fan=1",
    "0 fan=1 # On.",
    "0 fan=1 pump=1",
    "0\rfan=1",
    "0 urgent",
    "0 urgent fan=1",
    "0 fan=1urgent",
    "0 fan=1 Urgent",
    "0 fan=1 urgently",
    "0 fan=1 urgent urgent",
    "0 fan=1 urgent # Now.",
    "0 fan=101 urgent",
    "9 down A A until 20",
    "9 down A B until 9",
    "9 down A B until 8",
    "9 down A D until 20",
    "9 down a b until 20",
    "9 down AB C until 20",
    "9 down A B till 20",
    "9 up A B until 20",
    "9 down A B until",
    "9 down A B until 1000001",
    "9 down A B until 20 30",
    "9 down A B until 20 urgent",
  )

  expect parse("# Too hot.\n\n{wrong}\nnonsense") fails InvalidLine { number: 3 }
}

expect parse(['0', ' ', 0xff, '=', '1']) fails InvalidLine { number: 1 }

type EarlyTick = Int where 0 <= it < 1_000_000

// What a line says. A comment's bytes are arbitrary, once any CR or LF is taken out.
type Content =
  | request(EarlyTick, Percent, is_urgent: Bool)
  | outage(EarlyTick, BoardId)
  | comment(List<u8>)
  | blank

table Ending | text: Str {
  lf         | "\n"
  cr_lf      | "\r\n"
  cr         | "\r"
}

data Line { content: Content, ending: Ending }

fn file_of(lines: [Line]) -> List<u8> {
  var file = List<u8>()
  for line in lines {
    match line.content {
      :request(tick, level, is_urgent) =>
        file.extend("{tick} fan={level}{if is_urgent { " urgent" } else { "" }}")
      :outage(from, link) => file.extend("{from} down {["A B", "B C", "C A"][link]} until 1000000")
      :comment(bytes) => file.extend(concat(["#", bytes.filter(byte => byte is not '\r' | '\n')]))
      // With nothing between them, a CR and an LF would be one ending.
      :blank => if file.ends_with("\r") and line.ending is :lf { file.push(' ') }
    }

    file.extend(line.ending.text)
  }

  file
}

// What the lines ask for, worked out without reading any text.
fn meaning_of(lines: [Line]) -> Schedule {
  var wishes = List<Wish>(), outages = List<Outage>()
  for line in lines {
    match line.content {
      :request(tick, level, is_urgent) =>
        wishes.push(Wish { tick, output: requests.output_named("fan"), level, is_urgent })
      :outage(from, one) =>
        outages.push(Outage { one, other: (one + 1) % 3, from, until: 1_000_000 })
      :comment(_) | :blank => {}
    }
  }

  Schedule { requests: requests.numbered(wishes.sorted_by(wish => wish.tick)), outages }
}

test "all that a file says is read, and every line is counted" (lines: List<Line>) {
  file = file_of(lines)
  expect parse(file) == meaning_of(lines)
  expect parse(file.trim_end()) == meaning_of(lines)
  expect parse(concat([file, "nonsense"])) fails InvalidLine { number: lines.size + 1 }
}

test "nothing but CR and LF ends a line" {
  other = each("\0", "\u{b}", "\u{c}", "\u{1a}", "\u{1e}", "\u{85}", "\u{2028}", "\u{2029}")
  expect asked_in("# Off.{other}0 fan=1\n1 fan=2") == ["1 fan=2"]
  expect parse("0 fan=1{other}1 fan=2") fails InvalidLine { number: 1 }
}

const mark = "\u{feff}"

test "a byte order mark at the start changes nothing, whatever follows" (lines: List<Line>) {
  file = concat([mark, file_of(lines)])
  expect parse(file) == meaning_of(lines)
  expect parse(concat([file, "# {mark}"])) == meaning_of(lines)

  // Any other makes a wrong line.
  expect parse(concat([mark, file])) fails InvalidLine { number: 1 }
  for wrong in ["{mark}", " {mark}", "{mark}# Off.", "{mark}0 fan=1", "0 fan=1{mark}"] {
    expect parse(concat([file, wrong])) fails InvalidLine { number: lines.size + 1 }
  }
}

expect parse(" {mark}0 fan=1") fails InvalidLine { number: 1 }
expect parse("\n{mark}0 fan=1") fails InvalidLine { number: 2 }
