# Notes

## Open questions
None.

SPEC.md names no hardware, so guard.stet defines the unit. The owner has decided these, and README.md gives each as a limit:
- The caller can't declare a device drained. The pages that it may have reached stay held.
- A page has one owner.
- A number that an outstanding marker carries is believed, even 0 or all ones.
- The guard's head is believed. One wrong reading can make the driver overwrite commands, and then report pages that are still reachable.
- A driver needs a guard that's as it was at power-on.
- It's acceptable that detaching tens of thousands of one guest's devices takes seconds.

## Rules that must always hold
1. A page isn't called reusable until the guard has confirmed its invalidation, and each of the guest's devices has confirmed it too, or has been blocked and has drained, or was blocked before the page's present grant and hasn't been attached since. Here and in rule 10, a page's grant is the `grant` call, and never a `regrant`. No page comes back while any device, stuck or not, could still reach it.
2. The ranges that are invalidated cover every revoked page.
3. Completion numbers are compared correctly when they wrap around. An old number never confirms new work.
4. A timeout never counts as success, and never ends a shutdown.
5. Every revoked page comes back exactly once, whether the caller or a shutdown revoked it, and can't be granted to anyone until it has. The one exception is a revoke that `regrant` takes back before it's sent. That page isn't reported until it's revoked again, and then it's reported once.
6. A guest's backlog never exceeds `max_backlog`, even during a shutdown, and the commands that wait for the guard are bounded. One guest's silent device doesn't hold up another guest.
7. A batch costs no more than a total flush, and never needs more invalidations for each cache than it has pages.
8. A device can use a page only as its guest was granted it, and brings no permission from an earlier guest.
9. Small batches don't pile up in front of slow hardware. However earlier pages were spaced, a page waits about as long as they would take in full batches.
10. A device that's leaving holds up only pages that were granted before it was blocked. What it confirmed before it was blocked counts, with or without a poll in between. A held page holds up no other, and a page comes back at the first poll at which nothing holds it.
11. A poll gets no slower as held pages pile up, except for one that releases them. The driver's memory is bounded, however long a device is stuck and however often pages are granted, revoked and regranted.
12. Once `:shut_down` is reported, the guest has no page and no device, and a new guest with its number can reach nothing of the old one's. The number takes no more of the driver's memory than one that was never used. The event is reported once, at the first poll after which the guest has nothing, and the driver isn't idle before then.
13. `shut_down` and `owned` take no longer for a guest with many pages. A shutdown's work grows only with the guest's present pages and devices, and is spread evenly over its polls.
14. A regranted page has exactly the access that it had, and the revoke that was taken back costs no command.
15. A refused call changes nothing.
16. A shutdown never revokes a page that a stuck device will hold ahead of one that it won't.

## Other rules
- The pages of one batch that come back at the same poll make one list, in ascending order. A guest's lists are oldest batch first, and none is empty.
- A device is blocked at the `detach` or `shut_down` call, or at the poll that reports `:timed_out`. Only the order of the calls counts, with or without a poll between them, and each device that's leaving is judged by its own moment.
- A page that was granted before that moment waits for the device whether or not the device used it, unless the device had already confirmed its batch. An answer that comes after the device is blocked doesn't count. Its register is read just before the block, so one that comes between those two accesses doesn't either.
- A device that's attached again counts for every page, even one that was granted while it was blocked.
- A guest's next batch isn't sent until the guard has confirmed its last, even if it's due or the guest is shutting down. So a batch can be larger than `batch_size`.
- A batch that isn't full also waits past `max_delay` while one of the guest's devices has two markers to answer, until that device answers or is blocked.
- `max_delay` and `timeout` count from the first poll that sees the wait. A device's time starts only when the guard has passed on its marker, and starts again at each answer.
- The guard's time starts again whenever it fetches a command or confirms a marker.
- A device that has timed out stays blocked, even if it answers later. The caller may attach it again after `:detached`.
- A device that's being attached holds up its guest's new batches but not those already sent, and can time out, like any other.
- `:detached` also waits until the guard has passed on the device's outstanding commands. A device that has drained goes on holding pages until its `:detached`, even when that waits for a stalled guard.
- `:stuck` and `:guard_stalled` are reported once for each wait.
- Detaching a device that's already draining, or shutting its guest down, does nothing to it, and doesn't move the moment that it was blocked.
- When ranges and a total flush cost the same, the ranges are sent.
- To change a page's access, revoke it and grant it again.
- During a shutdown, each poll first releases what it can, and then revokes as many of the guest's pages as the backlog has room for, newest `grant` first. A `regrant` doesn't move a page's place. The poll does so even while the guard has the last batch. Pages that don't fit stay granted.
- A shutdown's batch includes the pages that the caller had revoked and that weren't sent yet, and never waits for `batch_size` or `max_delay`.
- `:guest_shutting_down` comes before any refusal about the page or the device.
- `:shut_down` follows the guest's other events, and may share a report with its last pages.
- A device that's still being attached when it's detached or its guest is shut down never gets `:attached`, even if it has confirmed its flush.
- A `regrant` is accepted even if a device was blocked between the page's `grant` and it. When the page is next revoked, it waits for that device.
- `regrant` refuses with `:no_such_guest`, `:guest_shutting_down`, `:no_such_page`, `:page_not_revoked` and `:too_late`, in that order. It's too late just when a poll has sent the page's batch, whether or not the guard has fetched it.
- After a `regrant`, the guest's other unsent pages keep their wait for `max_delay`, even if the regranted page started it. If there are none, the next revoke starts a new wait.
- If a `regrant` leaves the driver no work, `is_idle` stays false until the next poll.
