// Plays a path one tick at a time, as fast as the joints allow and no faster than it was recorded.
//
// The player always holds a plan: the frames that would brake the robot to rest on the poses that
// it has. It takes a faster frame only once it has found such a plan for that frame too. A plan
// brakes at once if it can, and may otherwise begin by playing on as recorded.
import ./joint { Joint, Motion, Position, TickMs }
import ./path { Frame, Path, Pose, Time, standing_pose_count, units_per_ms }
import ./rules
import ./slowdown { Move, Obstacle, Slowdown }
import ./stepping

part proofs/player

// How far the player looks ahead. It goes no faster than it can stop from within both limits.
const max_look_ahead_ms = 2000
const max_look_ahead_ticks = 250
const max_plan_size = max_look_ahead_ticks + 1

// How many times the gap between a safe frame and an unsafe one is halved.
const max_bisection_rounds = 6

// A round brakes every joint through a whole plan. This many of those steps take about a third of a
// millisecond, so bisecting gets coarser where it would otherwise make a tick late.
pub const full_effort = 16_000

// The steps that bisecting may take for each millisecond of its tick. It bounds nothing else.
pub type Effort = Int where 0 <= it <= full_effort

pub type Player {
  pub readonly joints: List<Joint>,
  pub readonly tick: TickMs,
  pub readonly path: Path,
  pub readonly frame: Frame,  // the frame that was released last
  plan: List<Frame>,          // Once these have been played, every joint can halt.

  // The path as it would be if no pose had been forgotten since the last rewind.
  pub readonly recording: ProofOnly<List<Pose>>,
}
  claim is_rest_of(@path.poses, @recording)
  claim @joints.size > 0 and @plan.size <= max_plan_size
  claim @path.joint_count == @joints.size and @frame.motions.size == @joints.size
  claim every j in 0..@joints.size {
    @joints[j].low <= @frame.motions[j].position <= @joints[j].high
  }
  claim rules.is_on_path(@path.poses, @frame)
  claim every pose in @path.poses {
    rules.is_in_range(@joints, pose.positions) and (pose.time < 0 or pose.time % units_per_ms == 0)
  }

  // There's always room to stop within the poses that have been received.
  claim rules.is_way_to_stop(@joints, @tick, @path.poses, @frame, @plan)

// The poses are the end of the recording, and the rest of it came before them.
spec fn is_rest_of(poses: [Pose], recording: [Pose]) -> Bool {
  forgotten = recording.size - poses.size
  0 <= forgotten < recording.size
    and poses == recording[forgotten..]
    and every i in 0..forgotten { recording[i].time < poses[0].time }
}

// This player is one tick on from an earlier one, by the rules for the whole recording.
pub spec fn Player.is_tick_after(self, earlier: Player) -> Bool {
  rules.is_next_tick(earlier.joints, earlier.tick, earlier.recording, earlier.frame, @frame)
    and @joints == earlier.joints
    and @tick == earlier.tick
    and @recording == earlier.recording
    and @path.last() == earlier.path.last()
}

// This player hasn't moved since an earlier one, and at most has more poses after the same ones.
pub spec fn Player.extends(self, earlier: Player) -> Bool {
  @frame == earlier.frame
    and @joints == earlier.joints
    and @tick == earlier.tick
    and rules.begins_with(@recording, earlier.recording)
}

// The recording only has the robot standing where it is, up to time 0.
pub spec fn Player.is_rewound(self) -> Bool {
  @frame.time == 0
    and @recording.size == standing_pose_count
    and @recording[standing_pose_count - 1].time == 0
    and every pose in @recording { rules.is_at_rest_on(@frame, pose.positions) }
}

// The robot's joint `at` is inside this joint's range.
pub spec fn Player.stands_within(self, at: Size, joint: Joint) -> Bool {
  at < @frame.motions.size and joint.low <= @frame.motions[at].position <= joint.high
}

// This is 0 or more, and each tick lowers it until the robot has arrived. A tick either gets
// further along the path, or uses up a frame of the plan, or halts the robot.
pub spec fn Player.work_left(self) -> Int {
  (@path.end() - @frame.time) * (max_plan_size + 2) + @plan.size + if @is_at_rest() { 0 } else { 1 }
}

// A player whose robot stands at these positions.
pub fn Player.new(take joints: List<Joint>, tick: TickMs, positions: [Position]) -> Player {
  proved require joints.size > 0 and rules.is_in_range(joints, positions)
  claim result.joints == joints and result.tick == tick
  claim result.has_arrived() and rules.is_at_rest_on(result.frame, positions)

  frame = Frame { time: 0, motions: positions.map(position => Motion { position, velocity: 0 }) }
  path = Path.new(positions)
  Player { joints, tick, frame, plan: [], recording: proof_only(path.poses), path }
}

pub fn Player.add_pose(edit self, take pose: Pose) {
  proved require pose.time > @path.end() and pose.time % units_per_ms == 0
  proved require rules.is_in_range(@joints, pose.positions)
  claim @recording == old @recording + [pose] and @path.last() == pose
  claim @frame == old @frame and @joints == old @joints and @tick == old @tick

  @recording = proof_only(@recording + [pose])
  @path.push(pose)
}

// Sets the clock back to 0 for a new gesture, and leaves the robot where it is.
pub fn Player.rewind(edit self) {
  proved require @has_arrived()
  claim @is_rewound()
  claim @frame.motions == old @frame.motions and @joints == old @joints and @tick == old @tick

  @path = Path.new(@path.last().positions)
  @recording = proof_only(@path.poses)
  @frame.time = 0
  @plan = []
}

// This rewinds too, since the poses that are left from the last gesture may be outside the new
// range.
pub fn Player.replace_joint(edit self, at: Size, take joint: Joint) {
  proved require @has_arrived() and @stands_within(at, joint)

  @rewind()
  @joints[at] = joint
}

pub fn Player.is_at_rest(self) -> Bool { @frame.motions.all(motion => motion.velocity == 0) }

// Whether the robot is at rest on the last pose.
pub fn Player.has_arrived(self) -> Bool {
  claim result
    == (@frame.time == @path.end() and rules.is_at_rest_on(@frame, @path.last().positions))

  @frame.time == @path.end() and @is_at_rest()
}

// Whether the next frame's plan could reach the last pose, so that more poses could change it.
pub fn Player.sees_last_pose(self) -> Bool {
  @path.end() - @frame.time <= (@look_ahead_ticks() + 1) * @tick * units_per_ms
}

// Moves on by one tick, as far along the path as is safe. If that's less than a tick of the
// recording, it returns why. A flushed gesture isn't held back once its last pose is reached.
pub fn Player.advance(edit self, is_flushed: Bool, effort: Effort = full_effort) -> Slowdown? {
  claim never panics
  claim terminates
  claim @is_tick_after(old self)
  claim @has_arrived() or 0 <= @work_left() < (old self).work_left()
  claim if result is some(slowdown) { slowdown.fits(@joints, is_flushed) }
  claim (result is none)
    == (@frame.time - old @frame.time == @tick * units_per_ms
      or (is_flushed and @frame.time == @path.end()))

  obstacle = @speed_up(effort)

  time = @planned_time()
  is_on_time = time - @frame.time == @tick * units_per_ms or (is_flushed and time == @path.end())
  cause: Slowdown? = if is_on_time {
    none
  } else {
    obstacle.cause(@joints, @path, @frame, @plan.first() else halted(@frame), is_flushed)
  }

  @follow_plan()

  // These are the three ways in which the work that's left gets less.
  prove @path.end() == (old @path).end()
  prove @frame.time > old @frame.time
    or (old self).has_arrived() and @has_arrived()
    or not (old self).is_at_rest()
      and (@plan.size < (old @plan).size or @is_at_rest() and @plan.is_empty())
  cause
}

// Moves on by one tick without looking for a faster plan, which brakes the robot.
pub fn Player.follow_plan(edit self) {
  claim @is_tick_after(old self) and @frame.time == (old self).planned_time()
  claim if (old self).has_arrived() { @has_arrived() }

  // Doing this again and again brings the robot to rest.
  claim if (old @plan).is_empty() {
    @is_at_rest() and @plan.is_empty()
  } else {
    @plan.size < (old @plan).size
  }

  @frame = if @plan.is_empty() { halted(@frame) } else { @plan.remove(0) }
  proof holds_for_recording(@joints, @path.poses, @recording, old @frame, @frame)
  @path.forget_before(@frame.time)
}

fn halted(frame: Frame) -> Frame {
  Frame { time: frame.time, motions: frame.motions.map(motion => motion.moved_to(motion.position)) }
}

// All that has changed since an earlier state is that the plan may be a new one, which moves on.
spec fn Player.is_replanned_from(self, earlier: Player) -> Bool {
  identical(self, Player { ..earlier, plan: @plan })
    and (@plan == earlier.plan or @planned_time() > @frame.time)
}

// Takes the fastest plan that it finds, and returns what ruled out a faster one. It first tries the
// latest frame that the joints can reach, which is usually safe.
fn Player.speed_up(edit self, effort: Effort) -> Obstacle {
  claim @is_replanned_from(old self) and result.is_on(@path)

  // A robot at rest always gets going again.
  claim if @is_at_rest() and @frame.time < @path.end() { @planned_time() > @frame.time }

  proof can_get_going(self)
  fastest = @latest_frame(@tick_after(@frame))
  out_of_reach = @blocked_move(@frame, fastest.time + 1)

  // The plan already begins with the fastest frame, so it's kept. That's true of a plan that plays
  // on at every tick until its braking, so one costly search for it serves all of those ticks.
  if fastest.time == @planned_time() { return out_of_reach }

  plan = @braking_from(@frame, fastest, @look_ahead_ticks()) catch obstacle {
    @plan_playing_on(fastest) else return @bisect(fastest.time, obstacle, effort)
  }

  @adopt(plan)
  out_of_reach
}

// A plan that gains nothing isn't taken, or the player could put off its halt forever.
fn Player.adopt(edit self, take plan: List<Frame>) {
  proved require @can_use(plan)

  if plan[0].time > @frame.time { @plan = plan }
}

spec fn Player.can_use(self, plan: [Frame]) -> Bool {
  1 <= plan.size <= max_plan_size
    and rules.is_way_to_stop(@joints, @tick, @path.poses, @frame, plan)
}

// Braking stretches time, which can put a turn between two ticks where no frame can show it. So a
// frame that can't be braked at once may still have room to stop further on. This returns `first`,
// the fewest further frames at the recorded speed that make that room, and then the braking.
//
// Only the look-ahead bounds this, and not an Effort. A coarser search could overlook the room to
// stop, and so slow a gesture that has to be played as sent.
fn Player.plan_playing_on(self, first: Frame) -> List<Frame>? {
  proved require rules.is_next_tick(@joints, @tick, @path.poses, @frame, first)
  claim if result is some(plan) { @can_use(plan) and plan[0] == first }

  // A search that finds nothing is too costly to repeat at each tick of a slowed gesture. So it's
  // only made while the frames fall on the recording's own ticks, as they do until the first lag.
  if @frame.time % (@tick * units_per_ms) != 0 or first.time < @tick_after(@frame) { return none }

  var played: List<Frame> = [first]
  while played.size <= @look_ahead_ticks() {
    last = played[played.size - 1]
    next = try stepping.next_frame(@joints, @path, last, @tick_after(last), :latest)
    if next.time < @tick_after(last) { return none }

    // A frame that's plainly too fast isn't worth braking through the whole look-ahead.
    ticks_left = @look_ahead_ticks() - played.size
    if @fewest_braking_frames(next) <= ticks_left {
      braking: List<Frame>? = @braking_from(last, next, ticks_left) catch _ { none }
      if take braking is some(frames) { return played + frames }
    }

    played.push(next)
  }

  none
}

// Halves the gap between the plan's next frame, which is safe, and a time that ran into an
// obstacle. It takes each safe plan that it finds, and returns the nearest obstacle.
fn Player.bisect(edit self, too_late: Time, take first: Obstacle, effort: Effort) -> Obstacle {
  proved require first.is_on(@path) and @planned_time() <= too_late <= @tick_after(@frame)
  claim @is_replanned_from(old self) and result.is_on(@path)

  var nearest = first, safe = @planned_time(), unsafe = too_late
  affordable_rounds = effort * @tick / (@joints.size * @plan.size + 1)
  for _ in 0..min(max_bisection_rounds, affordable_rounds) {
    invariant @is_replanned_from(old self) and nearest.is_on(@path)
    invariant @planned_time() <= safe <= unsafe <= @tick_after(@frame)

    middle = safe + (unsafe - safe) / 2
    plan = @braking_from(@frame, @latest_frame(middle), @look_ahead_ticks()) catch obstacle {
      nearest = obstacle
      unsafe = middle
      continue
    }

    @adopt(plan)
    safe = middle
  }

  nearest
}

fn Player.latest_frame(self, limit: Time) -> Frame {
  proved require @planned_time() <= limit
  claim never panics
  claim @planned_time() <= result.time <= limit
    and rules.can_follow(@joints, @path.poses, @frame, result)
  claim every other: Frame {
    if other.time <= limit and rules.can_follow(@joints, @path.poses, @frame, other) {
      other.time <= result.time
    }
  }

  prove rules.can_follow(@joints, @path.poses, @frame, @plan.first() else halted(@frame))

  stepping.next_frame(@joints, @path, @frame, limit, :latest)
    else panic("the plan's next frame can be reached")
}

// Returns `first` and then the frames that brake as hard as they can. Fails if those don't stop
// within `max_ticks`.
fn Player.braking_from(self, previous: Frame, take first: Frame, max_ticks: Size) -> List<Frame>
    fails Obstacle {
  proved require rules.is_next_tick(@joints, @tick, @path.poses, previous, first)
  claim if succeeds {
    1 <= result.size <= max_ticks + 1
      and rules.is_way_to_stop(@joints, @tick, @path.poses, previous, result)
  }

  claim if rules.can_halt(@joints, old first) { succeeds and result[0].time == (old first).time }
  claim if fails Obstacle(obstacle) { obstacle.is_on(@path) }

  var plan = List<Frame>(), pace = first.time - previous.time, last = first
  while not @can_halt(last) {
    // The plan and then `last` lead on from `previous`, a tick at a time.
    invariant rules.is_next_tick(@joints, @tick, @path.poses, plan.last() else previous, last)
    invariant plan.size == 0 or rules.is_next_tick(@joints, @tick, @path.poses, previous, plan[0])
    invariant every i in 1..plan.size {
      rules.is_next_tick(@joints, @tick, @path.poses, plan[i - 1], plan[i])
    }

    if plan.size >= max_ticks { fail Obstacle.look_ahead }

    next = stepping.next_frame(@joints, @path, last, @tick_after(last), :earliest)
      else fail @blocked_move(last, last.time + pace)
    pace = next.time - last.time
    plan.push(replace(edit last, next))
  }

  plan.push(last)
  plan
}

// The joints can't get from this frame to this time in a tick, or the poses end before it.
fn Player.blocked_move(self, take frame: Frame, time: Int) -> Obstacle {
  :move(Move { time: min(time, @path.end()), tick_end: @tick_after(frame), frame })
}

fn Player.look_ahead_ticks(self) -> Int { min(max_look_ahead_ms / @tick, max_look_ahead_ticks) }

fn Player.planned_time(self) -> Time { @plan.first()?.time else @frame.time }

fn Player.can_halt(self, frame: Frame) -> Bool {
  proved require frame.motions.size == @joints.size
  claim result == rules.can_halt(@joints, frame)

  for j, joint in @joints {
    if not joint.can_halt(frame.motions[j]) { return false }
  }

  true
}

// How many frames have to follow this one before every joint can halt. A joint's ticks to stop also
// count the first in which it stands still, which a plan leaves out.
fn Player.fewest_braking_frames(self, frame: Frame) -> Int {
  proved require frame.motions.size == @joints.size

  var most = 0
  for j, joint in @joints { most = max(most, joint.ticks_to_stop(frame.motions[j]) - 1) }

  most
}

// The moment that would follow a frame at the recorded speed.
fn Player.tick_after(self, frame: Frame) -> Time {
  min(frame.time + @tick * units_per_ms, @path.end())
}
