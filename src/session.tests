import ./model { Track }

type Target = Int where -45 <= it <= 45
type Gap = Int where -2 <= it <= 30
type Step = pose(Gap, Target) | frame | flush

// What a client can work out from its replies alone.
type Client { session: Session, track: List<Int> = [], last_accepted: Int? = none, lag_ms: Int = 0 }

fn Client.take_frame(edit self) {
  report = @session.next_frame()
  @track.push(report.positions[0])
  expect report.lag_ms >= @lag_ms and (report.slowdown is not none or report.lag_ms == @lag_ms)
  @lag_ms = report.lag_ms
}

fn Client.flush(edit self) {
  if @session.flush() is not none { return }
  for _ in 0..10_000 {
    @take_frame()
    summary = @session.finish_gesture() else continue
    expect summary.lag_ms == replace(edit @lag_ms, 0)
    expect @track.last_items(2).all(position => position == @last_accepted)
    return
  }

  panic("the flush didn't end")
}

// The limits are checked in seconds, as the client gave them.
test "the limits hold across gestures and refused poses" (steps: List<Step>) {
  tick = each(7, 10, 33)
  var client = Client { session: Session.new() }, time = 1000
  client.session.set_tick(tick)
  client.session.add_joint(Rating {
    name: "neck",
    low: -40,
    high: 40,
    speed: 650,
    acceleration: 25_000,
  })

  for step in steps + [:flush] {
    match step {
      :pose(gap, target) => {
        time += gap
        client.session.add_pose(time, [target], Clock.monotonic()) catch _ { continue }
        if client.last_accepted is none { client.track = [target, target] }
        client.last_accepted = target
      }
      :frame => if client.session.next_frame_due() is not none { client.take_frame() }
      :flush => client.flush()
    }
  }

  for i in 2..client.track.size {
    (a, b, c) = (client.track[i - 2], client.track[i - 1], client.track[i])
    expect -40 <= c <= 40
    expect (c - b).abs() * 1000 <= 650 * tick
    expect (c - 2 * b + a).abs() * 1_000_000 <= 25_000 * tick * tick
  }
}

// A client that keeps the poses it had accepted, and finds each frame among them by its LAG.
type Watcher {
  session: Session,
  tick: TickMs,
  poses: List<(Int, List<Int>)> = [],  // this gesture's, after the place that it starts from
  frame_count: Int = 0,
  lag_ms: Int = 0,
  is_flushed: Bool = false,
}

fn Watcher.add_pose(edit self, time: TimeMs, positions: [Position]) {
  is_first = @session.next_frame_due() is none
  is_later = is_first or time > @poses[@poses.size - 1].0
  @session.add_pose(time, positions, Clock.monotonic()) catch refusal {
    expect refusal is :time_not_increasing and not is_later
    return
  }

  expect is_later
  targets = positions.map(position => Int(position))
  if is_first { @poses = [(time - @tick, @poses.last()?.1 else targets)] }
  @poses.push((time, targets))
}

// A joint's recorded position at some time, rounded down and up. It stays on the last pose.
fn Watcher.roundings(self, time: Int, j: Size) -> (Int, Int) {
  at = @poses.find_where(((pose_time, _)) => pose_time >= time) else @poses.size - 1
  (end_time, end) = @poses[at]
  if at == 0 or time >= end_time { return (end[j], end[j]) }
  (start_time, start) = @poses[at - 1]
  weighted = start[j] * (end_time - time) + end[j] * (time - start_time)
  (weighted.floor_div(end_time - start_time), weighted.ceil_div(end_time - start_time))
}

fn Watcher.check(edit self, report: Report) {
  words = report.line().words().map(word => "{word}")
  numbers = words.filter_map(word => word.to_int())
  (number, lag_ms, cause) = (numbers[0], numbers[1], words[3])
  expect number == @frame_count and lag_ms >= @lag_ms and (cause != "-" or lag_ms == @lag_ms)
  expect cause != "waiting" or not @is_flushed

  // LAG is rounded down, so the frame shows a moment in the millisecond up to this one.
  (first_time, last_time) = (@poses[1].0, @poses[@poses.size - 1].0)
  shown = first_time + number * @tick - lag_ms
  expect shown <= last_time or @is_flushed
  for j, position in numbers[2..] {
    (from, to) = (@roundings(shown - 1, j), @roundings(shown, j))
    expect min(from.0, to.0) <= position <= max(from.1, to.1)
  }

  // Once the frame before this one was past a flushed gesture's end, there's nothing to lag behind.
  if first_time + (number - 1) * @tick - @lag_ms > last_time { expect lag_ms == @lag_ms }
  @frame_count += 1
  @lag_ms = lag_ms
}

fn Watcher.take_frames(edit self, count: Int) {
  for _ in 0..count {
    if @session.next_frame_due() is none { return }
    @check(@session.next_frame())
    summary = @session.finish_gesture() else continue
    expect @is_flushed and summary.lines() == "done {@frame_count} {@lag_ms}\n"
    self = Watcher { session: @session, tick: @tick, poses: @poses }
  }
}

type Count = Int where 1 <= it <= 12
type Event = pose(Gap, [Target; 3]) | frames(Count) | flush

test "each frame shows the accepted poses at the moment that its LAG gives" (
  limits: [(Count, Count); 3],
  events: List<Event>,
  is_cut_short: Bool,
) {
  (tick, scale) = each((1, 1), (10, 1), (10, 100), (25, 1000))
  var watcher = Watcher { session: Session.new(), tick }, time = 1000
  watcher.session.set_tick(tick)
  for j, (speed, acceleration) in limits {
    watcher.session.add_joint(Rating {
      name: "j{j}",
      low: -45 * scale,
      high: 45 * scale,
      speed: 3 * speed * scale * 1000 / tick,
      acceleration: acceleration * scale * 1_000_000 / (tick * tick),
    })
  }

  for event in events {
    match event {
      :pose(gap, targets) => {
        while not watcher.session.takes_commands() { watcher.take_frames(1) }

        time += gap
        watcher.add_pose(time, targets.map(target => Position(target * scale)))
      }
      :frames(count) => watcher.take_frames(count)
      :flush => watcher.is_flushed = watcher.session.flush() is none
    }
  }

  if is_cut_short {
    while watcher.session.next_braking_frame() is some(report) { watcher.check(report) }
  } else {
    watcher.is_flushed = watcher.session.flush() is none
    watcher.take_frames(10_000)
    expect watcher.session.next_frame_due() is none
  }
}

// A client with a clock, which takes each frame when it's due.
type Timekeeper {
  session: Session,
  tick: Duration,
  start_delay: Duration,
  now: MonotonicTime,
  begun_at: MonotonicTime,  // when this gesture's first pose was sent
  last_due: MonotonicTime = MonotonicTime.distant_past(),
}

fn Timekeeper.take_frame(edit self) {
  due = @session.next_frame_due() else return
  is_first = @session.next_frame().number == 0
  expect due - @last_due >= @tick
  expect due - @begun_at >= @start_delay
  expect due - @last_due == @tick or (is_first and due - @begun_at == @start_delay)
  @last_due = due
  @now = max(@now, due)
  _ = @session.finish_gesture()
}

type Pause = Int where 0 <= it <= 1500
type Turn = pose(Target) | frame | flush | pause(Pause)

// The limits are kept in steps a frame, which is only safe if the frames are a tick apart.
test "frames are never due less than a tick apart, and only a gesture's start waits for longer" (
  tick: TickMs,
  turns: List<Turn>,
  smoothing: Smoothing?,
) {
  delay_ms = if smoothing is some(asked) and asked.max_steps > 0 { asked.radius_ms } else { 0 }
  now = Clock.monotonic()
  var client = Timekeeper {
    session: Session.new(),
    tick: Duration.from_ms(tick),
    start_delay: Duration.from_ms(200 + delay_ms),
    now,
    begun_at: now,
  }

  client.session.set_tick(tick)
  client.session.add_joint(Rating {
    name: "neck",
    low: -45,
    high: 45,
    speed: 20_000,
    acceleration: 5_000_000,
  })

  if smoothing is some(asked) { client.session.set_smoothing("neck", asked) }

  for i, turn in turns + [:flush] {
    match turn {
      :pose(target) => {
        if client.session.next_frame_due() is none { client.begun_at = client.now }
        client.session.add_pose(i * tick, [target], client.now)
      }
      :frame => client.take_frame()
      :flush => {
        _ = client.session.flush()
        while client.session.next_frame_due() is not none { client.take_frame() }
      }
      :pause(ms) => client.now += Duration.from_ms(ms)
    }
  }
}

type Slight = Int where 0 <= it <= 40
type Pace = Int where 0 <= it <= 3
type Stream = List<(Gap, [Target; 2], Pace)> where it.size <= 25
type Streams = List<([(Slight, Slight); 2], Stream)> where it.size <= 3

fn two_joint_session() -> Session {
  var session = Session.new()
  session.set_tick(10)
  for name in ["a", "b"] {
    session.add_joint(Rating { name, low: -40, high: 40, speed: 1500, acceleration: 80_000 })
  }

  session
}

// What the model makes of a stream's accepted poses.
fn smoothed_poses(settings: [(Slight, Slight)], stream: Stream) -> List<TimedPose> {
  var tracks = [Track(), Track()], time = 1000
  for (gap, targets, _) in stream {
    time += gap
    if targets.any(target => target.abs() > 40) or time <= (tracks[0].last()?.0 else 0) { continue }
    for j, target in targets { tracks[j].push((time, target)) }
  }

  smoothed = List.filled_by(2, j => model.smooth(tracks[j], settings[j].0, settings[j].1).0)
  List.filled_by(tracks[0].size, i => TimedPose {
    time: tracks[0][i].0,
    positions: [smoothed[0][i].1, smoothed[1][i].1],
  })
}

// A second session has no smoothing, and is given the model's poses as each becomes playable.
test "however a gesture is streamed, it's played as if its smoothed poses had been sent" (
  gestures: Streams,
) {
  var session = two_joint_session(), plain = two_joint_session()
  now = Clock.monotonic()
  for (settings, stream) in gestures {
    for j, (radius_ms, max_steps) in settings {
      session.set_smoothing(["a", "b"][j], Smoothing { radius_ms, max_steps })
    }

    delay = settings.map(((ms, steps)) => if steps == 0 { 0 } else { ms }).max() else 0
    var unsent = smoothed_poses(settings, stream), time = 1000
    for (gap, targets, frame_count) in stream {
      time += gap
      session.add_pose(time, targets.map(target => Position(target)), now) catch _ { continue }
      while unsent.first() is some(next)
          and (plain.next_frame_due() is none or next.time + delay <= time) {
        pose = unsent.remove(0)
        plain.add_pose(pose.time, pose.positions, now)
      }

      for _ in 0..frame_count { expect session.next_frame() == plain.next_frame() }
    }

    for pose in unsent { plain.add_pose(pose.time, pose.positions, now) }

    expect session.flush() == plain.flush()
    while plain.next_frame_due() is not none {
      expect session.next_frame() == plain.next_frame()
      expect session.finish_gesture().map(summary => Summary { ..summary, smoothed: [] })
        == plain.finish_gesture()
    }
  }
}

type Side = Int where 0 <= it <= 1
type Strength = Int where 1 <= it <= 40

type Job =
  | limits(Side, Target, Target, Strength, Strength)
  | smooth(Side, Slight, Slight)
  | pose(Count, [Slight; 2])
  | frame
  | flush

// A client that changes its limits. At each change, its twin connects again with the whole set-up.
type Animator {
  session: Session,
  twin: Session,
  ratings: List<Rating>,
  smoothings: List<Smoothing>,
  track: List<List<Position>> = [],  // where the robot has been
}

fn session_with(ratings: [Rating], smoothings: [Smoothing], stand: [Position]?) -> Session {
  var session = Session.new()
  session.set_tick(10)
  for j, rating in ratings {
    session.add_joint(rating)
    session.set_smoothing(rating.name, smoothings[j])
  }

  positions = stand else return session
  session.add_pose(0, positions, Clock.monotonic())
  _ = session.flush()
  _ = session.next_frame()
  expect session.finish_gesture() is not none
  session
}

fn Animator.expected_refusal(self, j: Side, rating: Rating) -> Refusal? {
  if @twin.next_frame_due() is not none { return :gesture_in_progress }
  if rating.speed < 100 or rating.acceleration < 10_000 { return :limit_below_one_step }
  stand = try @track.last()
  if stand[j] < rating.low or stand[j] > rating.high { :out_of_range(rating.name) } else { none }
}

fn Animator.set_limits(edit self, j: Side, rating: Rating) {
  expected = @expected_refusal(j, rating)
  @session.set_limits(rating) catch refusal {
    expect expected == refusal
    return
  }

  expect expected is none
  @ratings[j] = rating
  @twin = session_with(@ratings, @smoothings, @track.last().map(stand => stand[..]))
}

// The limits are checked in seconds, as the client last gave them.
fn Animator.take_frame(edit self) {
  report = @session.next_frame()
  expect report == @twin.next_frame() and @session.finish_gesture() == @twin.finish_gesture()
  for j, rating in @ratings {
    (a, b, c) = (@track[@track.size - 2][j], @track[@track.size - 1][j], report.positions[j])
    expect rating.low <= c <= rating.high
    expect (c - b).abs() * 100 <= rating.speed
    expect (c - 2 * b + a).abs() * 10_000 <= rating.acceleration
  }

  @track.push(report.positions)
}

test "new limits are kept, and play just as they would on a new connection" (jobs: List<Job>) {
  ratings =
    ["a", "b"].map(name => Rating { name, low: -40, high: 40, speed: 1500, acceleration: 80_000 })
  smoothings = List.filled(2, Smoothing {})
  session = session_with(ratings, smoothings, none)
  var client = Animator { session, twin: session, ratings, smoothings }, time = 0
  for job in jobs + [:pose(5, [0, 40]), :pose(5, [40, 0]), :flush] {
    match job {
      :limits(j, one_end, other_end, speed, acceleration) => client.set_limits(j, Rating {
        name: ratings[j].name,
        low: min(one_end, other_end),
        high: max(one_end, other_end),
        speed: 70 * speed,
        acceleration: 7000 * acceleration,
      })
      :smooth(j, radius_ms, max_steps) => {
        smoothing = Smoothing { radius_ms, max_steps }
        client.session.set_smoothing(ratings[j].name, smoothing) catch _ { continue }
        client.twin.set_smoothing(ratings[j].name, smoothing)
        client.smoothings[j] = smoothing
      }
      :pose(gap, shares) => {
        // Each position is so many fortieths of the way up its joint's range.
        positions = List.filled_by(2, j => {
          Rating { low, high, .. } = client.ratings[j]
          Position(low + (high - low) * shares[j] / 40)
        })

        time += gap
        client.session.add_pose(time, positions, Clock.monotonic())
        client.twin.add_pose(time, positions, Clock.monotonic())
        if client.track.is_empty() { client.track = [positions, positions] }
      }
      :frame => if client.twin.next_frame_due() is not none { client.take_frame() }
      :flush => {
        expect client.session.flush() == client.twin.flush()
        while client.twin.next_frame_due() is not none { client.take_frame() }
      }
    }
  }
}
