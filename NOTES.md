# Notes

## Open questions
None.

## Rules that must always hold
The comments in the code use these numbers.

1. Every display sees the same source at the same point in the stream. None skips a line: one that falls too far behind is disconnected.
2. A display is told of a switch before it gets the new source's first reading.
3. Displays only get readings from the best trusted sensor, with a preferred one ranking first, and never a reading that the majority contradicts. When stray sensors are all that prevent a majority, that means the majority of the rest. No order gets such a reading forwarded.
4. A sensor that was set aside doesn't come back until it has behaved for a whole probation, in which time spent outvoted never counts. No order cuts that short, and nor does being the last sensor.
5. Headings are compared the short way round, so 359° and 1° are 2° apart.
6. Two sensors that disagree, with no third, are both marked as disputed, and neither is set aside for it. The mark stays if one is frozen but still reporting. An excluded sensor counts for nothing here.
7. A warning never changes which sensor the displays follow, or which readings they get.
8. Once `exclude` is answered `ok`, that sensor isn't the source and its reports affect no other sensor until it's restored, even if the broker is killed and started again.
9. Every value that a display or an operator gets has been corrected exactly once, by its own sensor's offset, or is just as it was reported if the sensor has none.
10. A sensor is only frozen for time in which most of its witnesses were moving. Its *witnesses* are the other sensors that aren't silent, frozen, stray or excluded at the time.
11. Saving an order never gets a sensor that keeps its promises set aside, however long it takes and whether or not it succeeds.

## Other rules

### Reports
- A sensor may change its rank or its interval in any report. Silence is judged by its earlier promise, and by when the broker reads the datagram.
- A corrected heading is only brought round north if it would be below 0 or above 360, and is then less than 360. So 359 with an offset of 1 is 360, and 360 with an offset of 360 is 0.
- A datagram that's out of range once it's corrected is only logged as that if there's no other reason to ignore it.
- The first sensors are trusted at once: those that are heard within one probation of a measurement's first report from a sensor that isn't excluded. Later ones serve a probation, and so does one that takes a forgotten sensor's place.
- When the broker has to forget a sensor, one that was restored before it was heard counts as silent longest.

### The source and its readings
- Between equal ranks the current source stays. If neither is the source, the one that was first heard wins.
- Displays are never switched to an outvoted sensor, but an outvoted source keeps its place until it's set aside.
- After a switch, displays get the new source's next report, and not its last one.
- A withheld reading is forwarded at the first report after which it's agreed, even a report that contradicts it, but never at an excluded sensor's. It's dropped if the source reports again or changes, or if it's an order that makes it agreed.
- A recount leaves out the sensors that were stray as the vote began. If the vote itself finds one stray or clears one, the verdicts follow within about 20 ms. Meanwhile, a reading that rule 3 forbids is withheld, though its sensor isn't yet shown as outvoted.

### Freezing
- A *step* is a change of more than `movement`. A sensor is *moving* for `freeze_after_ms` after a step, and *keeps moving* from its first step to its last if there's no such pause between them. So a jump, or a jump and a jump back, freezes nobody. Only a step that it takes as a witness counts toward a freeze, which leaves out the jump that brings a stray sensor back. Any step counts toward a warning.
- The time toward a freeze starts again whenever half or fewer of the witnesses are moving, or there are none. It goes on while witnesses come and go, so long as most are moving before and after.
- A witness that drops out while it's moving may have stopped. So it's counted as one that's still, until the time since its last report as a witness, and the time for which it kept moving while the other was still, add up to `freeze_after_ms`.

### Setting aside and taking back
- Time spent outvoted adds up, and wears off at the same rate, so an occasional good reading usually doesn't save a sensor from being stray.
- A frozen or stray sensor is still so when it comes back from a silence, unless it was forgotten meanwhile.
- A probation ends at one of the sensor's own reports, and never while it's outvoted.
- A restored sensor's stillness and movement are counted from when its probation starts.

### Orders and connections
- Orders are carried out one at a time, and each takes effect once it's saved. If its sensor is forgotten meanwhile, the reply is `error unknown-sensor`. One that gets no reply, because the broker stopped, may or may not have been saved. A shutdown waits for a save that has begun.
- `exclude` and `prefer` are saved even when they change nothing, so a repeat can get `error not-saved`. A `restore` of a sensor that isn't excluded has nothing to save, and works without the disk.
- If a save fails after it has replaced the orders file, the earlier orders are put back, without a sync if need be. If that fails too, it's logged, and the next save mends the file.
- A word that can't be a sensor's name, as in `exclude depth -`, is an unknown sensor and not a bad command.
- A display's connection that hasn't subscribed is closed after a minute of silence. An operator's may stay idle, unless the control port is full and another needs its place. Either is closed once its writes have been blocked for a minute.
