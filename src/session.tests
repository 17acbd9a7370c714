type Target = Int where -45 <= it <= 45
type Gap = Int where -2 <= it <= 30
type Step = pose(Gap, Target) | frame | flush

// What a client can work out from its replies alone.
type Client { session: Session, track: List<Int> = [], last_accepted: Int? = none, lag_ms: Int = 0 }

fn Client.take_frame(edit self) {
  report = @session.next_frame()
  @track.push(report.positions[0])
  expect report.lag_ms >= @lag_ms and (report.slowdown is not none or report.lag_ms == @lag_ms)
  @lag_ms = report.lag_ms
}

fn Client.flush(edit self) {
  if @session.flush() is not none { return }
  for _ in 0..10_000 {
    @take_frame()
    summary = @session.finish_gesture() else continue
    expect summary.lag_ms == replace(edit @lag_ms, 0)
    expect @track.last_items(2).all(position => position == @last_accepted)
    return
  }

  panic("the flush didn't end")
}

// The limits are checked in seconds, as the client gave them.
test "the limits hold across gestures and refused poses" (steps: List<Step>) {
  tick = each(7, 10, 33)
  var client = Client { session: Session.new() }, time = 1000
  client.session.set_tick(tick)
  client.session.add_joint(Rating {
    name: "neck",
    low: -40,
    high: 40,
    speed: 650,
    acceleration: 25_000,
  })

  for step in steps + [:flush] {
    match step {
      :pose(gap, target) => {
        time += gap
        client.session.add_pose(time, [target], Clock.monotonic()) catch _ { continue }
        if client.last_accepted is none { client.track = [target, target] }
        client.last_accepted = target
      }
      :frame => if client.session.next_frame_due() is not none { client.take_frame() }
      :flush => client.flush()
    }
  }

  for i in 2..client.track.size {
    (a, b, c) = (client.track[i - 2], client.track[i - 1], client.track[i])
    expect -40 <= c <= 40
    expect (c - b).abs() * 1000 <= 650 * tick
    expect (c - 2 * b + a).abs() * 1_000_000 <= 25_000 * tick * tick
  }
}
