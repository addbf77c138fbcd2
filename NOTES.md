# Notes

## Open questions
SPEC.md names no hardware, so guard.stet defines the unit. These readings are ours.
- **Can two guests share a page?** We assume not. The guard checks host page numbers and translates nothing, so a page has one owner, and revoking it leaves no other mapping behind.
- **What if a blocked device never drains?** Its guest's revoked pages are held for as long as that lasts, even those that the device never had, and the caller is told once. The caller can't declare it drained.
- **Is a device's completion believed?** Yes, if it names a marker that is outstanding. A device that confirms an invalidation and keeps the permission can't be detected.
- **Can a register be reset, or read as all ones when its device is unplugged?** We assume not. If one does while an outstanding marker carries that number, which comes around once in 2^32 markers, the pages are released although the device may still reach them. The alternative is never to give a marker the number 0 or 2^32 - 1.
- **Must a driver take over a guard that has been used?** We assume not, and `Driver()` doesn't check. A second driver takes every page to be free, while the first one's devices can still use them. The alternative is a start that blocks and drains every device, clears the table and flushes the guard.
- **Can one guest have tens of thousands of devices?** We assume not. It works, but detaching many takes time that grows with the square of their number, and is seconds at 65,536. The alternative is an index of each guest's devices.

## Rules that must always hold
1. A page isn't called reusable until the guard has confirmed its invalidation, and each of the guest's devices has confirmed it too, or has been blocked and has drained.
2. The ranges that are invalidated cover every revoked page.
3. Completion numbers are compared correctly when they wrap around. An old number never confirms new work.
4. A timeout never counts as success.
5. Every revoked page comes back exactly once, and can't be granted to anyone until it has.
6. A guest's backlog is bounded, and so are the commands that wait for the guard. One guest's silent device doesn't hold up another guest.
7. A batch costs no more than a total flush, and never needs more invalidations for each cache than it has pages.
8. A device can use a page only as its guest was granted it, and brings no permission from an earlier guest.
9. Small batches don't pile up in front of slow hardware. However earlier pages were spaced, a page waits about as long as they would take in full batches.

## Other rules
- A guest's pages come back a batch at a time, oldest batch first, and in ascending order within a batch.
- If `max_backlog` is less than `batch_size`, a batch is full at `max_backlog` pages.
- A guest's next batch isn't sent until the guard has confirmed its last, even if it's due. So a batch can be larger than `batch_size`.
- A batch that isn't full also waits past `max_delay` while one of the guest's devices has two markers to answer, until that device answers or is blocked.
- `max_delay` and `timeout` count from the first poll that sees the wait. A device's time starts only when the guard has passed on its marker, and starts again at each answer.
- The guard's time starts again whenever it fetches a command or confirms a marker.
- A device that has timed out stays blocked, even if it answers later. The caller may attach it again after `:detached`.
- A device that's being attached holds up its guest's new batches but not those already sent, and can time out, like any other.
- `:detached` also waits until the guard has passed on the device's outstanding commands.
- `:stuck` and `:guard_stalled` are reported once for each wait.
- Detaching a device that's already draining does nothing.
- When ranges and a total flush cost the same, the ranges are sent.
- To change a page's access, revoke it and grant it again.
