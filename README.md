# Gentler Robot Motion

This is a TCP server that turns jerky streamed poses into joint positions that a robot can follow. It's for animators who record gestures by hand, and whose raw poses ask too much of the motors.

A client describes each joint's range, top speed and greatest acceleration, and then sends poses. The server looks a short way ahead, and slows all the joints together wherever one would break its limits, so the gesture keeps its shape. At each tick it sends a *frame*, which gives the positions, how far playback has fallen behind, and which joint is holding it back.

## A first gesture
Build the server and start it:

    stet build
    tmp/main --listen 127.0.0.1:9000

In another bash shell, ask two joints to make a jump in 10 ms:

    exec 3<>/dev/tcp/127.0.0.1/9000
    printf '%s\n' 'tick 10' \
      'joint shoulder -2000 2000 10000 200000' 'joint wrist -500 500 3000 100000' \
      'pose 0 0 0' 'pose 10 75 150' flush >&3
    sed '/^done/q' <&3

It prints:

    ok
    ok
    ok
    ok
    ok
    frame 0 0 - 0 0
    frame 1 9 acceleration:wrist 5 10
    frame 2 17 acceleration:wrist 15 30
    frame 3 25 acceleration:wrist 30 60
    frame 4 33 speed:wrist 45 90
    frame 5 41 speed:wrist 60 120
    frame 6 50 acceleration:wrist 70 140
    frame 7 50 - 75 150
    frame 8 50 - 75 150
    done 9 50

Each frame has its number, its lag in ms, what slowed it, and the two positions. The wrist can't make that jump, so it speeds up, cruises and brakes, and the shoulder keeps in step with it. The robot comes to rest on the last pose, 50 ms behind the recording.

To stop the server, press Ctrl-C once, close its terminal, or send it SIGTERM or SIGHUP. It brakes every robot, sends `bye shutting_down` and exits with 0. Under nohup, it ignores SIGHUP and goes on serving.

Before you drive a real robot, read the [limits and warnings](#limits-and-warnings).

## The protocol
Each connection has a robot of its own, and nothing is saved. Lines are UTF-8, and end in LF or CR LF. One byte order mark at the very start of a connection is skipped. All numbers are whole.

### Commands
| Command | What it does |
|-|-|
| `tick MS` | Sets the time between frames. |
| `joint NAME LOW HIGH SPEED ACCELERATION` | Adds a joint. |
| `limits JOINT LOW HIGH SPEED ACCELERATION` | Replaces a joint's limits. |
| `smooth JOINT MS STEPS` | Evens out a joint's shaky recording. |
| `pose TIME POSITION…` | Gives a target for every joint. |
| `flush` | Plays the rest of the gesture, and stops on its last accepted pose. |

Send `tick` first, and once. Then add the joints, before the first pose. A joint's name may be in any script. Its range is in encoder steps, its top speed is in steps/s, and its greatest acceleration is in steps/s².

A *gesture* runs from a pose to the next flush. A pose has a position for each joint, in the order they were added. Its TIME is in ms, and has to increase within a gesture. Poses can be streamed live or sent all at once, and they're joined by straight lines. The connection's first accepted pose says where the robot stands. A later gesture may begin at any TIME, and the robot moves to its first pose in a straight line.

`limits` has the same units, bounds and rounding as `joint`. Each limit may be tighter or looser, and the joint keeps its place in the order and its smoothing. It sends no frames. Both `limits` and [`smooth`](#smoothing-a-shaky-recording) are refused between a gesture's first pose and its flush.

### Replies
Each command gets one answer, in order, which is `ok`, `error REASON` or, for a flush, `done`.

| Reply | What it means |
|-|-|
| `ok` | The command was accepted. |
| `error REASON` | The command was refused, and changed nothing. |
| `frame NUMBER LAG CAUSE POSITION…` | These are one tick's positions. |
| `smoothed JOINT MOST CAPPED` | This is how much smoothing changed the gesture. |
| `done FRAMES LAG` | The flush is over, and the robot is at rest. |
| `bye REASON` | The connection is closing. |

Frames come in real time, one at each tick, even if the whole gesture was sent at once. They begin 200 ms after the gesture's first pose, plus any smoothing's delay. The first one waits longer if it would be less than a tick after the previous gesture's last. NUMBER counts from 0 in each gesture. LAG is how many ms playback has fallen behind the recording. Playback never catches up, but each gesture starts with no lag.

An error's REASON is `bad_arguments`, `tick_not_set`, `tick_already_set`, `too_many_joints`, `duplicate_joint`, `limit_below_one_step`, `joints_are_fixed`, `no_joints`, `wrong_joint_count`, `out_of_range JOINT`, `time_not_increasing`, `unknown_joint` or `gesture_in_progress`.

A moving robot is braked to rest before a `bye`, and the connection ends straight after it. Its REASON is `unknown_command`, `not_utf8`, `line_too_long`, `idle`, `full` or `shutting_down`.

### What slowed a frame
| CAUSE | What it means |
|-|-|
| `-` | This tick wasn't slowed. |
| `speed:JOINT`, `acceleration:JOINT` | This limit slowed it, now or for something just ahead. |
| `turn:JOINT` | The joint turns back between two ticks, now or just ahead. |
| `look_ahead:JOINT` | A faster frame couldn't be braked to rest within the look-ahead. |
| `waiting` | The next poses haven't arrived, or smoothing still holds them back. |
| `stopping` | The robot is braking before a `bye`. |

For a `turn`, playback slows so that a frame shows the turn. Mend the recording, since a stronger motor would still have to show it. But if the joint's speed or acceleration, in steps and ticks, allows a smaller miss than its range does, that limit is named instead.

`look_ahead` names the joint that needs the most ticks to stop, or on a tie the one that was added first. A joint that's already speeding up as hard as it may, or is braking for a corner or the gesture's end, gets `acceleration` instead.

A gesture with a pose on each tick that's well within the limits comes back unchanged, so long as there's always *room to stop* and it hasn't yet lagged. There's room if playing on as sent, for any number of ticks, and then braking as hard as the joints can would bring the robot to rest within the look-ahead and the poses received.

## Smoothing a shaky recording
A hand's tremor slows the robot, as any sharp move does. `smooth` evens it out:

    exec 3<>/dev/tcp/127.0.0.1/9000
    printf '%s\n' 'tick 10' 'joint wrist -500 500 3000 100000' 'smooth wrist 10 15' \
      'pose 0 0' 'pose 10 20' 'pose 20 0' 'pose 30 20' 'pose 40 0' 'pose 50 20' 'pose 60 0' flush >&3
    sed '/^ok/d; /^done/q' <&3

Without the `smooth`, that falls 92 ms behind. With it, it prints:

    frame 0 0 - 0
    frame 1 0 - 10
    frame 2 0 - 10
    frame 3 0 - 10
    frame 4 0 - 10
    frame 5 0 - 10
    frame 6 0 - 0
    frame 7 0 - 0
    smoothed wrist 10 0
    done 8 0

`smooth JOINT MS STEPS` replaces the joint's earlier setting, and lasts for every later gesture. A 0 for MS or STEPS turns smoothing off, which is how every joint starts.

Each pose keeps its TIME, and moves to the average of the joint's straight lines from MS before it to MS after it. Near a gesture's start or end, that span shrinks on both sides to fit, so the first and last poses stay as sent. The average is rounded to the nearest step, with a half going toward the position that was sent. If that's more than STEPS away, the pose is *capped*, and moves just STEPS. The smoothed poses are then played as if you had sent them.

Between a gesture's last frame and its `done`, each smoothed joint gets a `smoothed` line, in the order they were added. MOST is the furthest that any of the gesture's poses was moved, and CAPPED is how many were capped.

For a hand recording at 120 Hz, start with an MS of 40, and STEPS of two or three times the jitter. For about 8 steps of jitter, that's `smooth JOINT 40 20`. If the gesture still lags and many poses are capped, raise STEPS. If few are, raise MS. A MOST that's well above the jitter means that real moves are being softened, so lower MS, or lower STEPS to protect them.

Smoothing delays a live stream. The *delay* is the longest MS among the smoothed joints. A pose after the first is held back until one that's at least the delay later has been accepted, or the gesture is flushed. The first frame comes later by the delay, which isn't counted as lag.

## Limits and warnings
| What | Limit |
|-|-|
| A line | Up to 2,048 bytes |
| The tick | 1 to 1,000 ms |
| A robot | Up to 64 joints |
| A joint's name | Up to 64 bytes |
| A joint's range | Within ±10⁹ steps |
| A speed or an acceleration | Up to 10¹² |
| A pose's TIME | 0 to 10⁹ ms |
| Smoothing's MS | 0 to 250 |
| Smoothing's STEPS | 0 to 10⁹ |
| The look-ahead | 2 s or 250 ticks, whichever is less |

### Setting up
- There's no sign-in or encryption, so listen only where you trust the callers.
- Positions are whole steps, so limits are rounded down to whole steps a tick, and one that comes to 0 is refused. At a 10 ms tick, the least is 100 steps/s and 10,000 steps/s². A gentler joint needs a longer tick.
- A very short tick shortens the look-ahead, which is only 250 ms at a 1 ms tick. A joint that needs longer than the look-ahead to stop is held below its top speed, even in a gesture that breaks no limit. The CAUSE is then `look_ahead`. A longer tick, up to 8 ms, gives a longer look-ahead.
- Give each joint its real range, since it may miss a pose between two ticks by a thousandth of that. With a range of ±10⁹, a strong joint can skip a 1,000-step spike altogether, with no CAUSE.
- The range in a `limits` has to include where the joint stands, or the answer is `error out_of_range JOINT`. So before you shorten a range, play a gesture that ends inside it.
- Wait for the `ok` to `limits` before sending poses that rely on it. If it's refused, the poses behind it are played with the old limits.

### Sending poses
- The robot is taken to stand at the connection's first *accepted* pose. If your first pose is refused, the frames start at the next one, wherever the robot really is.
- A refused pose is left out for every joint, so read the answers before flushing. The gesture plays on without it, even if only one joint was a step out of range.
- A client can't stop a gesture once it has flushed it. Even a bad line waits for the `done`, and a mistyped TIME can make that a long wait.
- When a live stream pauses, keep sending poses or flush, or the pause is played twice. The robot first waits for the next pose, and then plays the gap in TIME that leads up to it.
- Send about one pose for each tick, or the corners between their straight lines will slow the gesture.
- Smoothing is meant for closely spaced recordings, with several poses within MS. It adds no poses, so it can't round the corners between sparse key poses, and only pulls those poses off their marks.
- If a smoothed stream pauses or its poses are far apart, the robot may be `waiting` short of the last poses that you sent.

### What gets played
- If one joint moves and then another within a single tick, the frames may show them moving together, which cuts that corner with no CAUSE.
- Braking has to show every turn, so a hand that waves quickly through an arm's long, fast sweep can leave no room to stop. Such a gesture may be slowed from there on, and either joint may be named.
- Once a gesture has lagged, even for the move to its first pose, a quickly waving hand can slow a sweep that's within the limits. To avoid that first lag, begin a gesture where the robot stands.

### Reading frames
- Keep reading while you write. A client whose socket stays full for 60 s is dropped, with no braking and no `bye`.
- The joints' limits hold for frames that are played a tick apart. Late frames come in a burst, so play each at the time that its NUMBER gives.
- Clients share the processor, so on an overloaded machine frames come late.

### Stopping
- A client that's behind in its reading has 60 s to catch up after its robot is braked for a `bye`. It then gets every frame, the braking and the `bye`, even if it's still writing. If its socket was already full, the 60 s count from when it filled.
- A shutdown waits for clients that are behind, but for no more than 70 s in all.
- A shutdown doesn't wait for a client whose system has received everything. If that client goes on writing, some systems discard the frames that it hasn't read.
- A connection's limits on memory and processor time are checked at run time, and one that broke them would be closed without braking.

## What's proved
These hold whatever poses arrive, and whenever they do. A gesture's *recording* is its poses, after any smoothing, joined by straight lines. A later gesture's recording begins with a straight move from where the robot stands.

The proofs begin with a command that has been read, and end with a frame's numbers. So they can't say where the robot really starts, or when a frame arrives.

### Commands
- A `tick`, a `joint`, a `limits`, a `smooth` or a `pose` with well-formed arguments is accepted exactly when the protocol allows it, and a refused command changes nothing.
- `limits` gives the named joint its new limits, and only between gestures, with the robot at rest inside the new range. It doesn't move the robot, bring the next frame forward, or change another joint, the joints' order or any smoothing. From then on, the rules below are about the new limits.
- Every accepted pose joins the recording at its TIME, and then stays there unchanged. No other pose is added. With no smoothing, it joins at once, as it was sent. With smoothing, it joins no later than the flush, or the first pose whose TIME is at least the delay after its own.
- Smoothing never moves a pose by more than the joint's STEPS or out of its range, never moves a joint that isn't smoothed, and never moves a gesture's first or last pose.
- Nothing that a client sends makes its connection crash, which would cut off a moving robot. The one exception is a gesture of over 2⁵² frames, which would take 100,000 years.

### Motion
- No joint leaves its range, or exceeds its speed or its acceleration, even between gestures. Rounding a limit to steps a tick never raises it.
- Within a gesture, each frame is due exactly a tick after the one before. A new gesture's first frame is never due sooner than that.
- After each frame there's a way to come to rest that keeps all these rules and uses only poses already received.
- In each frame, all joints show the same moment of the recording, to less than one step. Within a gesture, that moment never goes backward, or forward by more than a tick.
- No joint skips a pose or takes poses out of order, within a tolerance. A joint may miss a pose that falls between two frames by a thousandth of its range, or one step if that's more, but never by more than its speed or acceleration limit, counted in steps and ticks. This is proved of each joint by itself, so it doesn't rule out cutting a corner between two joints.
- A flush ends. It's only reported as done when the robot is at rest, exactly on the last accepted pose.
- The braking before a `bye` ends with the robot at rest, unless the connection fails first. That those frames reach the client is only tested.

### Reports
- LAG is true. A frame shows the recording at the first pose's TIME + NUMBER × the tick − LAG, or less than 1 ms before that. If that's past a flushed gesture's end, it shows the last pose. Within a gesture LAG never falls, and it doesn't grow in a frame whose CAUSE is `-`. `done` gives the gesture's count of frames and its last LAG.
- Until the robot brakes for a `bye`, a frame has a CAUSE exactly when it gains less than a tick of the recording, unless it shows a flushed gesture's last pose. The CAUSE names one of the robot's joints, or is `waiting`, which never comes after a flush.

## What's only tested
- A flush ends soon. The proof gives no useful bound, but drawn gestures take no longer than stopping at each pose would.
- A gesture that's well within the limits, and always has room to stop, comes back unchanged, whatever its joints' paces, unless the move to its first pose has lagged.
- A smoothed position is the exact average, rounded and capped as described, and MOST and CAPPED are right. Drawn gestures are compared with a slow model.
- The smoothed poses are the same live as all at once, none is played before the delay is up, and the first frame waits for 200 ms plus the delay.
- After `limits`, gestures get just the frames that they would on a new connection with those limits. A refused `limits` gets the right error.
- The right joint is blamed, and rightly for a limit, a turn or the look-ahead. That includes never blaming a limit that's far beyond what the gesture asks, and only giving `waiting` when the poses are running out.
- Lines are read and written correctly, each command reaches the session, and its frames are sent when they're due.
- Braking comes before each `bye`, and fits in a shutdown, whichever signal began it.
- A client that catches up within 60 s gets its braking and its `bye`, and a shutdown ends within 70 s.
- No frame is lost when a client stops reading for a while, and a stall of the machine changes none.
- Clients don't affect each other's positions.

## Measurements
In our measurements, a 20-joint robot at a 10 ms tick took about 1% of a core. The heaviest case, 64 joints at a 1 ms tick, took about 60% of one, and a connection with a full queue held about 3 MB. Where it had to look far ahead for room to stop, a few of its frames were up to about 6 ms late. With all 64 joints smoothed at an MS of 250, it took about the same share of a core, and held about 4 MB.

## The source
`stet test` runs the tests, and `stet test --scripts` also runs the scripts on a real build. `stet prove` proves the claims. NOTES.md has the rules that must always hold, and the finer ones that this page leaves out.

| In src/ | Job |
|-|-|
| rules, joint | The rules above, as the proofs state them |
| line, path, stepping | The lines between poses, and the frames that can come one tick after another |
| player | Taking the fastest frame that has a plan to stop |
| slowdown | Naming the cause |
| history, smoothing, smoother | Averaging poses, rounding and capping them, and holding them back |
| playback | A gesture under way, with its smoother, its clock and its lag |
| session | A client's setup, and the rules for its commands |
| protocol | Reading commands, and spelling every reply |
| talk, main | The connection's clock and its end, and the listener |
| hangup | Stopping at SIGHUP as at SIGTERM |
| proofs/ | Lemmas, and the proof that a flush ends, none of which is run |

| Tests | Job |
|-|-|
| src/NAME.tests | Testing the module of that name |
| src/bench.tests | Driving the player for its tests and slowdown's, and checking each frame |
| src/model.tests | The slow model of smoothing |
| src/main.tests | Starting the server on a simulated network and clock |
| src/scenes/ | Testing that whole server, with a file for each feature |
| src/scenes/clients.tests, samples.tests | The clients, robots and replies that the scenes share |
| test/hangup.stet | Real signals, and a real terminal |
| test/lagging.stet | A client that's behind, on real sockets |
| test/load_stalls_and_floods.stet | Many clients, the largest robot, a stall and a flood of commands |
| test/harness.stet | Starting the built server for those scripts, and checking its frames |
