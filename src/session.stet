// What one client has set up, and the rules for its commands. Nothing here waits.
import ./joint { Joint, Rating, TickMs }
import ./protocol { Refusal }

const max_joints = 64

pub type Session { tick: TickMs? = none, joints: List<Joint> = [] }

pub fn Session.new() -> Session { Session {} }

pub fn Session.set_tick(edit self, tick: TickMs) {
  claim if fails { identical(self, old self) }

  if @tick is not none { fail Refusal.tick_already_set }
  @tick = tick
}

pub fn Session.add_joint(edit self, rating: Rating) {
  claim if fails { identical(self, old self) }

  tick = @tick else fail Refusal.tick_not_set
  if @joints.size >= max_joints { fail Refusal.too_many_joints }
  if @joints.any(joint => joint.name == rating.name) { fail Refusal.duplicate_joint }
  @joints.push(rating.per_tick(tick) else fail Refusal.limit_below_one_step)
}
