// Searches of what a ledger has accepted and committed. The history may be long, so none of them
// reads it through.
part of ledger

// Returns the number of the statement that took this step.
fn find_step(log: [Statement], step: (Int, Int)) -> Number? {
  proved require agreement.is_in_order(log)
  claim if result is some(number) { number < log.size and step_of(log[number]) == step }
  claim if result is none {
    every said in log { step_of(said) != step }
  }

  number = log.partition_point(said => step_of(said) < step)
  if number < log.size and step_of(log[number]) == step { number } else { none }
}

// Returns the number of the message by which the sender joined the view.
pub fn Ledger.find_join(self, sender: BoardId, view: View) -> Number? {
  find_step(@logs[sender], (view, joining_stage))
}

// Returns the earliest request for the ballot's output that it passes over. This goes by the
// commits before the ballot's position, so a board that's further on says the same.
pub fn Ledger.earliest_overtaken(self, ballot: Ballot) -> Setting? {
  spec before = @committed[..ballot.position]

  proved require @asked.has(ballot.setting), ballot.position <= @committed.size
  claim (result is none) == offenses.is_in_turn(before, ballot.setting)
  claim if result is some(named) {
    offenses.is_earliest_overtaken(@asked, before, named, ballot.setting)
  }

  // An output's turns are committed in order, so a long backlog can be bisected. The first probe is
  // the turn just before, which settles it for a ballot that's in turn.
  setting = ballot.setting
  var low: Turn = 0, high = setting.turn
  while low < high {
    invariant low <= high <= setting.turn
    invariant every turn in 0..low { offenses.has_turn(before, setting.output, turn) }
    invariant high == setting.turn or not offenses.has_turn(before, setting.output, high)
    decreases high - low

    probe = if high == setting.turn { high - 1 } else { (low + high) / 2 }
    earlier = @asked.earlier_than(setting, probe)
    if @positions.get(earlier) is some(position) and position < ballot.position {
      low = probe + 1
    } else {
      high = probe
    }
  }

  if high < setting.turn { @asked.earlier_than(setting, high) } else { none }
}

// Whether that's the number of the leader's claim to the view.
pub fn Ledger.is_mandate(self, view: View, number: Number) -> Bool {
  @logs[leader_of(view)].get(number) is some(cited)
    and cited.view == view
    and cited.act is :lead(_, _)
}

// What a view's leader and its backer had said when they came to that view.
pub spec fn Ledger.accounts_behind(self, view: View, mandate: Number) -> [Statement] {
  log = @logs[leader_of(view)]
  some(:lead(backer, backing)) = log.get(mandate)?.act else return []
  log[..mandate] + @logs[backer][..backing]
}

// Returns the vote that a new leader is bound by at this position. Any two boards include one that
// took part in each commit, so if a setting was committed there, the latest vote is for it.
pub fn Ledger.inherited_vote(self, view: View, mandate: Number, position: Position) -> Statement? {
  proved require @is_mandate(view, mandate)
  claim is_latest_vote(@accounts_behind(view, mandate), position, result)

  leader = leader_of(view)
  :lead(backer, backing) = @logs[leader][mandate].act else panic("a mandate is a claim to lead")
  own = @vote_before(leader, mandate, position)
  backers = @vote_before(backer, backing, position) else return own
  if own is some(vote) and vote.view >= backers.view { vote } else { backers }
}

// Returns the sender's latest vote at the position, of those with a lower number than this.
fn Ledger.vote_before(self, sender: BoardId, number: Number, position: Position) -> Statement? {
  proved require number < @logs[sender].size
  claim is_latest_vote(@logs[sender][..number], position, result)

  // A log has at most one such vote in each view, and none from before the position opened.
  log = @logs[sender]
  opening = try @openings.get(position)
  var end = number
  while end > opening[sender] {
    invariant end <= number
    invariant every later in end..number { log[later].ballot()?.position != position }
    decreases end

    view = log[end - 1].view
    if find_step(log[..end], (view, position)) is some(found) { return log[found] }
    end = log[..end].partition_point(said => said.view < view)
  }

  none
}

spec fn is_latest_vote(account: [Statement], position: Position, found: Statement?) -> Bool {
  latest = found else return every said in account { said.ballot()?.position != position }
  account.has(latest) and latest.ballot()?.position == position and every vote in account {
    if vote.ballot()?.position == position { vote.view <= latest.view }
  }
}
