# Notes

## Open questions
None.

## Rules that must always hold
1. Every display sees the same source at the same point in the stream. None skips a line: one is disconnected once more than `backlog` lines are waiting for it, on top of those that the network holds.
2. A display is told of a switch before it gets the new source's first reading.
3. Displays only get readings from the best trusted sensor, with a preferred one ranking first: never from one that's silent, frozen, stray or excluded, and never a reading that the majority contradicts.
4. A sensor that was set aside doesn't come back until it has behaved for a whole probation, in which time spent outvoted never counts.
5. Headings are compared the short way round, so 359° and 1° are 2° apart.
6. Two sensors that disagree, with no third, are both marked as disputed, and neither is set aside for it. An excluded sensor counts for nothing here or in rule 7.
7. A sensor isn't shown as `unchecked` while it's the only voter and a frozen sensor that's still reporting disagrees with it.
8. A warning never changes which sensor the displays follow, or which readings they get.
9. When stray sensors are all that prevent a majority, no reading that the majority of the rest contradicts is forwarded.
10. Once `exclude` is answered `ok`, that sensor isn't the source and its reports affect no other sensor until it's restored, even if the broker is killed and started again.
11. No order makes a sensor trusted sooner than a whole probation, or gets an outvoted reading forwarded.
12. Every value that a display or an operator gets has been corrected exactly once, by its own sensor's offset.
13. A sensor with no offset has its values taken just as it reports them, so a config without offsets changes no answer.
14. A sensor is only frozen for time in which most of the others that then counted were moving. A sensor counts while it isn't silent, frozen, stray or excluded.
15. Saving an order never gets a sensor that keeps its promises set aside, however long it takes and whether or not it succeeds.

## Other rules
- A corrected heading is only brought round north if it would be below 0 or above 360, and is then less than 360. So 359 with an offset of 1 is 360, 360 with an offset of 0 stays 360, and 360 with an offset of 360 is 0.
- A value is rounded to six places, and has to be in its range, before its offset is added. A datagram that's out of range once corrected is only logged as that if there's no other reason to ignore it.
- When the voters have no majority, the best trusted rank is forwarded, with `disputed` on every reading, since a marked reading is more use than a blank display.
- Between equal ranks the current source stays. If neither is the source, the one that was first heard wins.
- A sensor may change its rank or its interval in any report. A report that's late is judged by the earlier promise.
- An outvoted source keeps its place, with its readings withheld, until it's stray, silent or no longer outvoted. One that's slow or has died isn't stray for its last value, so that can take up to three of its intervals. Displays are never switched to an outvoted sensor.
- A withheld reading is only forwarded once it's agreed, so not when the sensors that outvoted it have merely fallen out. If some of them go silent and that leaves it agreed, the next report releases it, even one that contradicts it. If it's an order that makes it agreed, it's dropped, and the displays get the source's next report. An excluded sensor's report never releases one.
- A stray sensor still votes, so that a wrong source can be outvoted by sensors that have recovered. It's only left out of a recount.
- A recount leaves out the sensors that were stray as the vote began. If the vote itself finds one stray or clears one, the verdicts follow at the next review, within about 20 ms. Meanwhile, a reading that rule 9 forbids is withheld, though its sensor isn't yet shown as outvoted.
- Time spent outvoted adds up, and wears off at the same rate, so an occasional good reading usually doesn't save a sensor. It does if it comes just before each report from slower sensors, since a sensor is only found stray once the majority has reported after it was outvoted. Its wrong readings are still withheld.
- A sensor keeps moving if it changes by more than `movement` at least once in each `freeze_after_ms`. That's timed from its first change, so a jump, or a jump and a jump back, doesn't count. A stray sensor's movement counts toward a warning, but never toward a freeze, even once it has recovered. That includes the jump that brings it back. In a slower drift, a stuck sensor only shows up as stray or disputed.
- The time toward a freeze starts again whenever half or fewer of the others that count are moving, or none counts. So if a majority of movers only comes about because a sensor drops out or begins to count, the time starts then. If it was there before and after, the time goes on.
- A sensor that drops out within `freeze_after_ms` of a change may have stopped moving. So it still counts against another's freeze, until the time since its last report that counted, and the time for which it kept moving while the other was still, add up to `freeze_after_ms`.
- A sensor that comes back from a silence with the same value is taken to have held it throughout. So it can be frozen for the others' movement while it was silent, even if they've come back to that value.
- Two still sensors that both count aren't frozen when only a third moves. The majority wins, with a warning, and the third is found stray even if it's the one that's right.
- A still sensor is frozen when the only other that counts keeps moving for `freeze_after_ms`, even if that one is wild. The displays are switched to the one that moves, with a warning while the two disagree.
- A frozen or stray sensor is still so when it comes back from a silence. If it was forgotten meanwhile, it serves a probation like any newcomer.
- A stray sensor hasn't recovered just because the others go quiet. If it's the last one and has been repaired, `restore` it.
- Sensors that are heard within one probation of a measurement's first report are trusted at once, and later ones serve a probation. An excluded sensor's report doesn't count as the first. Only exclusions and preferences are saved, so a restart forgives everything else, even the probation of a sensor that has just been restored.
- A restored sensor's stillness and movement are counted from when its probation starts: at the order, or if it's silent, at its next report.
- A probation isn't cut short when no other sensor is left, or by a preference. The displays are told that there's no source until it has been served.
- Silence is judged by when the broker reads a datagram, so a gap that silences every sensor at once still costs each a probation.
- While no sensor of the measurement is trusted, being outvoted stops a probation's clock, which then goes on from where it was. Once one is trusted, it starts the time again. Every other lapse always does, including being found stray.
- A probation ends at one of the sensor's own reports, and never while it's saying nothing or is outvoted.
- After a switch, displays get the new source's next report, and not its last one.
- A 33rd sensor is ignored while none of the 32 is shown as silent, which an excluded one never is. One that takes a forgotten sensor's place serves a probation. A sensor that was restored before it was heard counts as silent longest.
- Orders are carried out one at a time, and each takes effect once it's saved. If its sensor is forgotten meanwhile, the reply is `error unknown-sensor`. One that gets no reply, because the broker stopped, may or may not have been saved. A shutdown waits for a save that has begun.
- `exclude` and `prefer` are saved even when they change nothing, so a repeat can get `error not-saved`. A `restore` of a sensor that isn't excluded has nothing to save, and works without the disk.
- If a save fails after it has replaced the orders file, the earlier orders are put back, without a sync if need be. If that fails too, it's logged, and the next save mends the file.
- A word that can't be a sensor's name, as in `exclude depth -`, is an unknown sensor and not a bad command.
- A display's connection that hasn't subscribed is closed after a minute of silence. An operator's may stay idle, unless the control port is full and another needs its place. Either is closed once its writes have been blocked for a minute.
- Anyone who can reach the ports may publish, subscribe and give orders. One forged datagram can shut a sensor out for half an hour, and a flood of reports for one measurement can silence the others.
