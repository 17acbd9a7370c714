# Notes

## Open questions
- **Is the steady tick real time?** We take it to be. Frames are paced by the server's clock, even if a whole gesture is sent at once.
- **May playback catch up?** We assume not, since that would play a passage faster than the animator recorded it. Lag only grows within a gesture, and each gesture starts again from 0.
- **Is a pose outside a joint's range refused, or pulled into the range?** It's refused, since the spec speaks of accepted poses, and moving one joint alone would change the shape.
- **Should a shaky recording be smoothed?** We assume not. The spec only stretches time, so jitter that's too sharp for a joint slows the gesture.

## Rules that must always hold
1. No joint is ever sent outside its range, faster than its top speed, or through a harder change of speed than its greatest acceleration.
2. The robot can always stop: whenever a position is released, there's a way to come to rest within the poses already received.
3. The gesture keeps its shape. All joints are at the same moment of the recording, which never runs backward or faster than it was recorded, and no pose is skipped.
4. A flush ends, and it ends at rest, exactly on the last accepted pose.
5. A refused command changes nothing, and one client never affects another's motion.
6. Positions come at a steady tick, and each says truthfully how far behind it is and what slowed it.
