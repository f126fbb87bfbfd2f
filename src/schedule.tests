import ./samples { a, c }

fn asked_in(text: Str) -> List<Text> {
  parse(text).requests.map(request => "{request.tick} {wording.of_setting(request.setting)}")
}

test "requests are asked in order of tick, and then of line" {
  expect asked_in("9 fan=40\n2 pump=1\n2 fan=87\n2 fan=40\n")
    == ["2 pump=1", "2 fan=87", "2 fan=40", "9 fan=40(2)"]
}

test "blanks, comments and CRLF are allowed" {
  expect asked_in("# A kiln.\r\n\r\n \t\n  #0 a=1\n\t0 \t fan=040 \r\n1 down=0")
    == ["0 fan=40", "1 down=0"]
  expect parse(each("", "\n", "#")) == Schedule { requests: [] }
  expect parse(['#', 0xff]) == Schedule { requests: [] }
}

test "a request may be marked urgent, and repeats with or without the mark" {
  text = "0 fan=40\n1 fan=40\turgent \r\n2 urgent=5\n3 fan=40\n4 urgent=5 urgent"
  expect asked_in(text) == ["0 fan=40", "1 fan=40(2)", "2 urgent=5", "3 fan=40(3)", "4 urgent=5(2)"]
  expect parse(text).requests.map(request => request.setting.is_urgent)
    == [false, true, false, false, true]
}

test "each limit can be reached" {
  expect asked_in("1000000 abcdefghijklmnoz=100") == ["1000000 abcdefghijklmnoz=100"]
  expect parse("999999 down C A until 1000000").outages
    == [Outage { one: c, other: a, from: 999_999, until: 1_000_000 }]
}

test "the first wrong line is named" {
  wrong = each(
    "0",
    "fan=1",
    "0 fan",
    "0 fan=",
    "0 =1",
    "0 fan=101",
    "0 fan=256",
    "0 fan=-0",
    "0 fan=+1",
    "0 fan=1=1",
    "0 fan = 1",
    "0 Fan=1",
    "0 fan2=1",
    "0 fän=1",
    "0 abcdefghijklmnopq=1",
    "-1 fan=1",
    "+1 fan=1",
    "1000001 fan=1",
    "99999999999999999999 fan=1",
    "1,000 fan=1",
    "0 fan=1 # On.",
    "0 fan=1 pump=1",
    "0\rfan=1",
    "0 urgent",
    "0 urgent fan=1",
    "0 fan=1urgent",
    "0 fan=1 Urgent",
    "0 fan=1 urgently",
    "0 fan=1 urgent urgent",
    "0 fan=1 urgent # Now.",
    "0 fan=101 urgent",
    "9 down A A until 20",
    "9 down A B until 9",
    "9 down A B until 8",
    "9 down A D until 20",
    "9 down a b until 20",
    "9 down AB C until 20",
    "9 down A B till 20",
    "9 up A B until 20",
    "9 down A B until",
    "9 down A B until 1000001",
    "9 down A B until 20 30",
    "9 down A B until 20 urgent",
  )

  expect parse("# Too hot.\n\n{wrong}\nnonsense") fails InvalidLine { number: 3 }
}

expect parse(['0', ' ', 0xff, '=', '1']) fails InvalidLine { number: 1 }
