// Each letter is a manhole.
fn path(letters: Str) -> Path { letters.char_list().map(letter => "{letter}") }

fn lead(letters: Str, minute: Int = 0) -> Lead {
  Lead { places: path(letters), waiting_since: Moment.epoch() + 1m * minute }
}

fn manholes(leads: [Lead]) -> List<Text> {
  merged = merge(leads)
  merged.group_of.map(at => "{merged.groups[at].manhole()}")
}

test "a lone complaint is visited where it is" {
  expect manholes([]).is_empty()
  expect manholes([lead("AJK"), lead("XY")]) == path("AX")
}

test "complaints are merged where their pipes first meet" {
  expect manholes([lead("AJK"), lead("AJK")]) == path("AA")
  expect manholes([lead("AJK"), lead("JKO")]) == path("JJ")
  expect manholes([lead("AJK"), lead("BJK")]) == path("JJ")
  expect manholes([lead("AJK"), lead("BJK"), lead("CKO")]) == path("KKK")
}

test "a chain of complaints doesn't drag a visit beyond anyone's reach" {
  expect manholes([lead("ABC"), lead("CDE"), lead("EFG")]) == path("CCE")
}

test "a complaint joins the nearer of two groups" {
  expect manholes([lead("K"), lead("J"), lead("AJK")]) == path("KJJ")
}

test "a group has its oldest complaint's waiting time, whatever the order" {
  merged = merge([lead("AJ", 30), lead("BJ", 10), lead("X", 5), lead("J", 20)])
  expect merged.groups.map(group => group.waiting_since - Moment.epoch()) == [10m, 5m]
}

fn trail(passed: Str, suspects: Str) -> Trail {
  Trail { passed: passed.char_list().map(letter => "{letter}"), suspects: path(suspects) }
}

test "a flowing manhole rules out itself and all that's below it" {
  expect trail("", "AJK").after_flowing("J") == trail("", "A")
  expect trail("A", "JKO").after_flowing("O") == trail("A", "JK")
  expect trail("A", "JKO").after_flowing("X") == trail("A", "JKO")
}

test "the search starts over when its last suspect is flowing" {
  expect trail("AJ", "KO").after_flowing("K") == trail("", "AJ")
  expect trail("AJ", "KO").after_flowing("J") == trail("", "A")
}

test "a finding at a suspect narrows the search, or leads it further down" {
  expect trail("", "AJK").after_blocked_at("J") == trail("A", "J")
  expect trail("", "AJK").after_backed_up("J", path("KO")) == trail("AJ", "K")
  expect trail("A", "J").after_backed_up("J", path("KO")) == trail("AJ", "KO")
  expect trail("", "A").after_backed_up("J", path("KO")) == trail("", "A")
}
