# Notes

## Open questions
- **Which of two disputed sensors do the displays follow?** The spec only says to mark them. The better rank is forwarded, with `disputed` on every reading, since a marked reading is more use than a blank display. Three or more with no majority are treated the same way.
- **May a sensor cut its probation short when no other is left?** No. The displays are told that there's no source until it has served it.
- **Does a new sensor serve a probation?** Only if it joins late. Those heard within one probation of a measurement's first report are trusted at once, so that the displays aren't blank after a start. Nothing is saved, so a restart also forgives every sensor.
- **Has a stray sensor recovered when the others go quiet?** No, it has to agree with a majority first. If it's the last one and has been repaired, give it a new name or restart the broker.
- **Are two still sensors frozen when only a third moves?** They can't be told from two good sensors and a wild one, so the majority wins. With only two sensors, the one that keeps moving wins.
- **Who may publish and subscribe?** Anyone who can reach the ports. The spec has no sign-in, so the broker belongs on the vessel's own sensor network.

## Rules that must always hold
1. Every display sees the same source at the same point in the stream. None skips a line: one that can't keep up is disconnected.
2. A display is told of a switch before it gets the new source's first reading.
3. Displays only get readings from the best trusted sensor: never from one that's silent, frozen or stray, and never a reading that the majority contradicts.
4. A sensor that was set aside doesn't come back until it has behaved for a whole probation.
5. Headings are compared the short way round, so 359° and 1° are 2° apart.
6. Two sensors that disagree, with no third, are both marked as disputed, and neither is set aside for it.
