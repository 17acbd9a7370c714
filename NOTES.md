# Notes

## Open questions
- **Should a shutdown wait for a client whose system has received everything, but which is still writing?** The server can't tell whether such a client has read its braking. For now it counts as having received everything, and doesn't hold up the shutdown, so its later writes get a reset. On Linux it can still read every frame. A system that discards unread input at a reset, as Windows may, would lose the ones that it hadn't read. Waiting would prevent that, but a client that reads its `bye` and goes on writing could then hold up a shutdown for a minute.

## Rules that must always hold
1. No joint is ever sent outside its range, faster than its top speed, or through a harder change of speed than its greatest acceleration. Its limits are those of its last accepted `joint` or `limits`.
2. The robot can always stop: whenever a position is released, there's a way to come to rest within the poses already received.
3. The gesture keeps its shape. All joints are at the same moment of the recording, which never runs backward or faster than it was recorded, and no pose is skipped or taken out of order.
4. A flush ends, and it ends at rest, exactly on the last accepted pose.
5. A refused command changes nothing, and one client never affects another's motion.
6. Positions come at a steady tick, and no faster from one gesture to the next. Each says truthfully how far behind it is and what slowed it.
7. Whenever the server sends a `bye`, or is stopped by SIGTERM, SIGHUP or one Ctrl-C, the robot is first brought to rest within its limits. A client that catches up within 60 s never has its frames end with the robot moving, even if it's still writing. A shutdown ends within 70 s.
8. A joint whose limits are far beyond anything that the gesture asks is never blamed for its speed or its acceleration, so long as there's always room to stop, as README.md defines it. A tick that only the look-ahead slows says `look_ahead`.
9. Smoothing never moves a pose by more than the joint's STEPS or out of its range, and never moves a gesture's first or last pose. Rules 1 to 8 hold of the smoothed poses.
10. The smoothed poses are the same whether a gesture is streamed live or sent all at once.
11. A client that never sends `smooth` has its poses played as sent, with no delay and no report.
12. `limits` never takes effect during a gesture, never moves the robot, and changes nothing about any other joint. The joint keeps its place in the order and its smoothing.
13. A gesture with a pose on each tick that's well within the limits, and always has room to stop, is never slowed, whatever its joints' paces.

## Other rules
- Frames come in real time, by the server's clock, even if a whole gesture is sent at once.
- Playback never catches up. Lag only grows within a gesture, and each gesture starts again from 0.
- A pose that's outside a joint's range is refused, and never pulled into the range.
- Poses are joined by straight lines, and a joint is only smoothed if the client asks. So jitter that's too sharp for a joint slows the gesture, and so do the corners of poses that are much further apart than the tick.
- A pose is accepted or refused at once, as it was sent. Its TIME has to be after the last accepted pose's, even if smoothing still holds that one back. A refused pose has no part in any average.
- Each gesture is smoothed by itself. The move from where the robot stands to its first pose has no part in any average.
- A joint whose STEPS is 0 isn't smoothed, so its MS doesn't count toward the delay. The delay holds back whole poses, including the joints that aren't smoothed.
- A pose whose rounded average is exactly STEPS away isn't counted as capped.
- `smooth` or `limits` gets `unknown_joint` before the `tick`, and for a name that no joint could have, such as one of over 64 bytes.
- `limits` only gets `error out_of_range JOINT` if no other error applies.
- A new range may end exactly where the joint stands, and needn't include anywhere that it has been before. Until the connection's first pose the robot stands nowhere, so any range will do.
- New limits also govern the move from where the robot stands to the next gesture's first pose.
- The look-ahead is 2 s or 250 ticks, whichever is shorter. A joint goes no faster than it can stop from in that time, even if its top speed is higher.
- For `look_ahead`, a joint's ticks to stop are its move in the frame that's sent, divided by its acceleration and rounded up to a whole tick.
- A joint may miss a pose that falls between two ticks by a thousandth of its range, and by one step at least.
- A turn that would be cut short between two ticks slows playback until a frame shows it, even if the joint is strong enough for it. If a limit allows just the same miss as the range does, in whole steps, that's still reported as `turn`.
- A joint that has to brake because it would overshoot a reversal is blamed for its acceleration, since that tick would be slowed even if no frame had to show the turn.
- Where several limits or turns are too tight, the one with the least to spare is blamed. If a joint's limit is only a step or two a tick, its rounding matters too, so a few frames may name another joint.
- When a weak joint and a strong one reverse together, each is measured by the factor by which the faster move would break its bound. So some frames of the weak joint's braking may say `turn` for the strong one.
- Where a thorough search would make a tick late, as with dozens of joints at a 1 ms tick, the search is coarser. The motion keeps every rule, but switches more often between speeding up and braking. At the look-ahead's limit, the CAUSE then alternates between `look_ahead` and `acceleration`.
- Room to stop is only sought by playing on while the frames fall on the recording's own ticks, as they do until a gesture is first slowed. After that, a faster frame has to be one that can be braked at once.
- Where braking at once would miss a turn, the `stopping` frames before a `bye` may first play on as recorded. They still end within the look-ahead.
- If a later gesture's first pose isn't where the robot stands, the robot moves there in a straight line, and the time that takes counts as lag.
- Once a flushed gesture reaches its last pose, its lag stops growing. One more frame may follow, to show it at rest.
- Commands that follow a flush are answered after its `done`. A flush with no gesture gets `done 0 0`.
- About 4,096 poses are queued for each client, besides up to 250 that smoothing holds back. Further commands wait unread until there's room, and none is lost.
- Closing the sending side counts as a flush. A last line with no newline is dropped, since it may have been cut short.
- A client is idle, and is disconnected, after 60 s with no command between gestures, with its robot standing and waiting for poses, or in the middle of a line. An accepted pose restarts the wait for poses, even if smoothing holds it back.
- Any line that doesn't begin with a command's name, even an empty one, closes the connection. That includes one that begins with a byte order mark, apart from the one mark that's skipped at the start of a connection. That mark doesn't count toward the line's length.
- A line that isn't UTF-8, such as a joint's name in Shift JIS, gets `bye not_utf8` whatever it begins with, unless it's also too long.
- A further SIGTERM or SIGHUP doesn't cut a shutdown short. A Ctrl-C that follows a SIGTERM or another Ctrl-C ends the server at once, with no braking.
- If a client stops reading or the machine stalls, the late frames are sent as fast as possible, and none is dropped. A frame's number says when it belongs, and LAG doesn't count such a delay: a late frame first reads the poses that have arrived, unless they're behind thousands of refused commands. No commands are read while the socket is full, so a client whose own writes then block may find the robot `waiting` for those poses.
- A client whose socket has been full for 60 s is taken to be gone, and is dropped with no braking and no `bye`. That includes one that writes a very long gesture before it reads anything. A shutdown doesn't restart that time, and a bad line isn't seen while the socket is full.
- Once the braking for a `bye` has begun, whatever the client sends is read and ignored.
- Nobody is turned away for load. If a core has more work than it can do, frames have the right numbers but come late.
