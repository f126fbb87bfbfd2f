// Runs the three boards over the network, tick by tick, and records what happens.
import ./board { Event }
import ./cluster { Cluster }
import ./honest { Timer }
import ./liar { Liar, Move }
import ./network { Conditions, Network, Outage, Packet }
import ./protocol {
  BoardId, Draft, Message, Setting, Statement, Tick, all_boards, board_count, others_than,
  third_board,
}
import ./requests { Request }
import ./streams { Stream }

// A run that goes this long without a commit, after its last request and outage, has shown a bug,
// and would otherwise never end.
const stall_ticks = 100_000

// If the boards have only the clock to wait for, and for longer than this, the wait is skipped. A
// liar that acts at random loses its turns in that time.
const long_lull = 10 * honest.patience

pub data Plan {
  seed: u64,
  requests: List<Request>,  // In the order asked.
  conditions: Conditions = Conditions {},
  liar: Liar? = none,
}

pub type Happening =
  | sends(Message, to: List<BoardId>)
  | forges(Statement, to: BoardId)
  | notices(Event)

pub data Entry { tick: Tick, board: BoardId, happening: Happening }

// All that a report needs to know of a run.
pub data Outcome {
  requests: List<Request>,  // In the order asked.
  outages: List<Outage>,
  cluster: Cluster,
  liar: Liar?,
  trace: List<Entry>,
}

pub fn Outcome.asked(self) -> List<Setting> { @requests.map(request => request.setting) }

pub fn Outcome.honest_boards(self) -> List<BoardId> { all_boards.filter(id => @liar?.id != id) }

type Simulation {
  requests: List<Request>,
  outages: List<Outage>,
  asked_count: Size = 0,
  cluster: Cluster = Cluster.new(),
  network: Network,
  liar: Liar?,
  timers: [Timer; board_count],
  now: Tick,
  last_commit: Tick = 0,
  calm_from: Tick,  // By this tick, everything has been asked for and every link is back.
  trace: List<Entry> = [],
  records_accepts: Bool = true,
}

// Over half of a full trace says that a message was accepted, which only a verbose story needs.
pub fn run(plan: Plan, records_accepts: Bool = true) -> Outcome {
  var simulation = Simulation.new(plan)
  simulation.records_accepts = records_accepts
  while not simulation.is_over() { simulation.tick() }
  simulation.into_outcome()
}

// Runs the plan no further than the deadline, or the tick in which the liar tells its lie.
pub fn run_until_lie(plan: Plan, deadline: Tick) -> Outcome {
  var simulation = Simulation.new(plan)
  while simulation.now < deadline and not simulation.is_over() {
    simulation.tick()
    if simulation.liar?.has_lied() == true { break }
  }

  simulation.into_outcome()
}

fn Simulation.new(plan: Plan) -> Simulation {
  start = requests.first_tick(plan.requests)
  last_repair = plan.conditions.outages.map(outage => outage.until).max() else 0
  var simulation = Simulation {
    requests: plan.requests,
    outages: plan.conditions.outages,
    network: Network.new(plan.conditions, Stream.network.rng(plan.seed)),
    liar: plan.liar,
    timers: [Timer.new(start); board_count],
    now: start,
    calm_from: max(plan.requests.last()?.tick else 0, last_repair),
  }

  simulation.ask_for_what_is_due()
  simulation
}

fn Simulation.into_outcome(take self) -> Outcome {
  Outcome {
    requests: take @requests,
    outages: take @outages,
    cluster: take @cluster,
    liar: @liar,
    trace: take @trace,
  }
}

fn Simulation.is_liar(self, id: BoardId) -> Bool { @liar?.id == id }

fn Simulation.is_over(self) -> Bool {
  is_finished = @asked_count == @requests.size
    and @network.is_idle()
    and all_boards.all(id => @is_liar(id) or not @cluster.boards[id].has_pending())
  is_finished or @now - max(@last_commit, @calm_from) > stall_ticks
}

fn Simulation.tick(edit self) {
  @skip_lull()
  @begin_tick()
  for id in all_boards {
    if @is_liar(id) { @speak_falsely(id) } else { @speak_honestly(id) }
  }
}

fn Simulation.skip_lull(edit self) {
  next = @next_event() else return

  // The lull's last tick is still run, since an idle board's timer restarts on each tick.
  if next - @now > long_lull { @now = next - 2 }
}

// The next tick at which a request is asked, a packet arrives or a timer runs out.
fn Simulation.next_event(self) -> Tick? {
  var next: Tick? = none
  for event in [
    @requests.get(@asked_count)?.tick,
    @network.next_arrival(),
    @timers[0].deadline,
    @timers[1].deadline,
    @timers[2].deadline,
  ] {
    if event is some(tick) and tick > @now { next = min(tick, next else tick) }
  }

  next
}

fn Simulation.begin_tick(edit self) {
  @now += 1
  @ask_for_what_is_due()
  for packet in @network.take_arrivals(@now) { @deliver(packet) }
}

fn Simulation.ask_for_what_is_due(edit self) {
  claim before Network.send_request(_, now, _, setting) {
    now == old @now and (old @requests).any(due => due.setting == setting and due.tick <= now)
  }

  while @requests.get(@asked_count) is some(request) and request.tick <= @now {
    for id in all_boards { @network.send_request(@now, id, request.setting) }
    @asked_count += 1
  }
}

fn Simulation.deliver(edit self, packet: Packet) {
  claim before Cluster.ask(_, _, asked, _) { packet.payload == :request(asked) }

  to = packet.to
  var events = List<Event>()
  match packet.payload {
    :request(setting) => @cluster.ask(to, setting, edit events)
    :message(message) => {
      is_new = @cluster.deliver(to, message, edit events)

      // Passing everything on means that whatever one honest board sees, the other will too.
      sender = message.statement.sender
      if is_new and sender != to and not @is_liar(to) {
        @network.send(@now, to, third_board(to, sender), message)
      }
    }
  }

  @notice(to, events)
}

fn Simulation.notice(edit self, id: BoardId, events: [Event]) {
  for event in events {
    if event is :commits(_) { @last_commit = @now }
    if @records_accepts or event is not :accepts(_) { @record(id, :notices(event)) }
  }
}

fn Simulation.speak_honestly(edit self, id: BoardId) {
  claim Cluster.stamp never called

  loop {
    var events = List<Event>()
    is_overdue = @is_overdue(id)
    message = @cluster.speak(id, is_overdue, edit events) else return
    @send(message, others_than(id))
    @notice(id, events)
    if not @cluster.accepts_own_messages(id) { panic("an honest board broke the rules") }
  }
}

// Once its own ledger won't accept what it has said, a liar has nothing to build on, and is silent.
fn Simulation.speak_falsely(edit self, id: BoardId) {
  while @cluster.accepts_own_messages(id) {
    is_overdue = @is_overdue(id)
    proper = honest.next_draft(@cluster.boards[id], is_overdue)
    edit liar = @liar else panic("only a liar speaks falsely")
    moves = liar.moves(@cluster.boards[id], proper, @requests)
    if moves.is_empty() { return }
    for move in moves { @make_move(id, move) }
  }
}

fn Simulation.make_move(edit self, id: BoardId, move: Move) {
  match move {
    :stamp(draft, audience) => {
      message = @cluster.stamp(id, draft)
      @send(message, audience)
      @deliver(Packet { to: id, payload: :message(message) })
    }
    :forge(message, to) => {
      @record(id, :forges(message.statement, to))
      @network.send(@now, id, to, message)
    }
  }
}

fn Simulation.is_overdue(edit self, id: BoardId) -> Bool {
  @timers[id].is_overdue(@cluster.boards[id], @now)
}

fn Simulation.send(edit self, message: Message, audience: List<BoardId>) {
  sender = message.statement.sender
  @record(sender, :sends(message, audience))
  for to in audience { @network.send(@now, sender, to, message) }
}

fn Simulation.record(edit self, board: BoardId, take happening: Happening) {
  @trace.push(Entry { tick: @now, board, happening })
}
