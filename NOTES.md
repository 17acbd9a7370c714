# Notes

## Open questions
- **Is the steady tick real time?** We take it to be. Frames are paced by the server's clock, even if a whole gesture is sent at once.
- **May playback catch up?** We assume not, since that would play a passage faster than the animator recorded it. Lag only grows within a gesture, and each gesture starts again from 0.
- **Is a pose outside a joint's range refused, or pulled into the range?** It's refused, since the spec speaks of accepted poses, and moving one joint alone would change the shape.
- **Should a shaky recording be smoothed?** We assume not. The spec only stretches time, so jitter that's too sharp for a joint slows the gesture.
- **Should the poses be joined by straight lines, or by curves?** We take straight lines. But each pose is then a corner that has to be turned within a tick, so a smooth gesture is slowed if its poses are much further apart than the tick. With motors twice as strong as it needs, a 4 s gesture at 60 poses a second falls behind by nothing at a 10 ms tick, about 0.5 s at 4 ms and 3 to 5 s at 1 ms. Curves would avoid that, but could overshoot a pose.
- **Is 250 ticks far enough to look ahead?** It keeps the search within its tick. But at a 1 ms tick that's 250 ms, and a joint that needs longer to stop is held below its top speed, even in a gesture that breaks no limit.
- **How closely must a joint reach a pose that falls between two ticks?** We take a thousandth of its range, and at least one step. Reaching each turn exactly would slow gentle gestures too: by 7 to 26% with 17-bit encoders, and several times over if they jitter. So give a joint its real range, since one that's far too wide leaves only its speed and acceleration in a tick to bound the miss: with a range of ±10⁹, a strong joint can skip a 1,000-step spike altogether, with no CAUSE.
- **May a client stop reading for good?** We assume not. Once its socket has been full for 60 s, it's taken to be gone, and is disconnected with no braking and no `bye`. That includes a client that writes a very long gesture before it reads anything. The alternative is to hold its frames in memory.
- **Should a busy server turn clients away?** We assume not. If a core has more work than it can do, as with a few 64-joint robots at a 1 ms tick, their frames have the right numbers but fall seconds late. A light client on that core stayed within about 10 ms of its tick.

## Rules that must always hold
1. No joint is ever sent outside its range, faster than its top speed, or through a harder change of speed than its greatest acceleration.
2. The robot can always stop: whenever a position is released, there's a way to come to rest within the poses already received.
3. The gesture keeps its shape. All joints are at the same moment of the recording, which never runs backward or faster than it was recorded, and no pose is skipped or taken out of order.
4. A flush ends, and it ends at rest, exactly on the last accepted pose.
5. A refused command changes nothing, and one client never affects another's motion.
6. Positions come at a steady tick, and no faster from one gesture to the next. Each says truthfully how far behind it is and what slowed it.

## Other rules
- The look-ahead is 2 s or 250 ticks, whichever is shorter. A joint goes no faster than it can stop from in that time, even if its top speed is higher, and that's reported as its acceleration.
- A turn that would be cut short between two ticks slows playback until a frame shows it, even if the joint is strong enough for it. That's reported as the joint's acceleration, or as its speed if the turn is more than it can move in a tick.
- Where several limits are too tight, the one with the least to spare is blamed. If a joint's limit is only a step or two a tick, its rounding matters too, so a few frames may name another joint.
- Where a thorough search would make a tick late, as with dozens of joints at a 1 ms tick, the search is coarser. The motion keeps every rule, but switches more often between speeding up and braking.
- If a later gesture's first pose isn't where the robot stands, the robot moves there in a straight line, and the time that takes counts as lag.
- Once a flushed gesture reaches its last pose, its lag stops growing. One more frame may follow, to show it at rest.
- Commands that follow a flush are answered after its `done`. A flush with no gesture gets `done 0 0`.
- About 4,096 poses are queued for each client. Further commands wait unread until there's room, and none is lost.
- Closing the sending side counts as a flush. A last line with no newline is dropped, since it may have been cut short.
- A client is idle, and is disconnected, after 60 s with no command between gestures, with its robot standing and waiting for poses, or in the middle of a line.
- Any line that doesn't begin with a command's name, even an empty one, closes the connection. So does one that isn't UTF-8, such as a joint's name in Shift JIS, or that begins with a byte order mark.
- SIGTERM and Ctrl-C brake every robot before the server exits. SIGHUP, as from a closed terminal, or a second Ctrl-C ends it at once.
- If a client stops reading or the machine stalls, the late frames are sent as fast as possible, and none is dropped. A frame's number says when it belongs, and LAG doesn't count such a delay: a late frame first reads the poses that have arrived, unless they're behind thousands of refused commands. No commands are read while the socket is full, so a client whose own writes then block may find the robot `waiting` for those poses.
