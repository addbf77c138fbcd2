# Notes

## Open questions
None.

## Rules that must always hold
1. No page comes back while any device, stuck or not, could still reach it. The guard has to have confirmed the page's invalidation, and so has each of the guest's devices, unless rule 2 excuses it.
2. A device that's leaving holds just the pages that were granted before it was blocked and whose batches it hadn't confirmed by then, whether or not it used them. It holds them until it has drained and `:detached` is reported.
   - It's blocked by the first `detach`, `shut_down` or poll that reports `:timed_out`, and a later one does nothing to it. Each device is judged by its own moment, and only the order of the calls counts, with or without a poll between them.
   - Its register is read just before it's blocked, and no answer after that reading counts.
   - A page's grant is the `grant` call, and never a `regrant`.
   - Once it's attached again, it counts for every page, even one that was granted while it was blocked.
3. A page comes back at the first poll at which nothing holds it. A held page holds up no other, and one guest's silent device doesn't hold up another guest.
4. Every revoked page comes back exactly once, whether the caller or a shutdown revoked it, and can't be granted to anyone until it has. The one exception is a revoke that `regrant` takes back before it's sent. That costs no command, and the page has exactly the access that it had until it's revoked again.
5. The ranges that are invalidated cover every revoked page. A batch costs no more than a total flush, and never needs more invalidations for each cache than it has pages.
6. Completion numbers are compared correctly when they wrap around. An old number never confirms new work.
7. A timeout never counts as success, and never ends a shutdown.
8. A device can use a page only as its guest was granted it, and brings no permission from an earlier guest.
9. A guest's backlog never exceeds `max_backlog`, even during a shutdown. The commands that wait for the guard are bounded, and so is the driver's memory, however long a device is stuck and however often pages are granted, revoked and regranted.
10. Small batches don't pile up in front of slow hardware. However earlier pages were spaced, a page waits about as long as they would take in full batches.
11. A poll gets no slower as held pages pile up, except for one that releases them.
12. `:shut_down` is reported once, at the first poll after which the guest has no page and no device, and the driver isn't idle before then. A new guest with its number can reach nothing of the old one's, and the number takes no more of the driver's memory than one that was never used.
13. `shut_down` and `owned` take no longer for a guest with many pages. A shutdown's work grows only with the guest's present pages and devices, and is spread evenly over its polls.
14. A shutdown never revokes a page that a stuck device will hold ahead of one that it won't.
15. A refused call changes nothing.

## Other rules
**Batches**
- The pages of one batch that come back at the same poll make one list, in ascending order. A guest's lists are oldest batch first, and none is empty.
- A guest's next batch isn't sent until the guard has confirmed its last, even in a shutdown. So a batch can be larger than `batch_size`.
- A batch that isn't full waits past `max_delay` while one of the guest's devices has two markers to answer, until that device answers or is blocked.
- `max_delay` counts from the first poll that sees an unsent page. A `regrant` ends that wait only if it leaves no page unsent, and the next revoke then starts a new one.
- When ranges and a total flush cost the same, the ranges are sent.

**Devices and timeouts**
- `timeout` counts from the first poll that sees the wait. A device's time starts only when the guard has passed on its marker, and starts again at each answer. The guard's starts again whenever it fetches a command or confirms a marker.
- `:stuck` and `:guard_stalled` are reported once for each wait.
- A device that has timed out stays blocked, even if it answers later. The caller may attach it again after `:detached`.
- A device that's being attached holds up its guest's new batches but not those already sent, and can time out. If it's detached or its guest is shut down first, it never gets `:attached`, even if it has confirmed its flush.
- `:detached` waits until the guard has passed on the device's outstanding commands, even if the device has drained and the guard is stalled.

**Shutdowns and regrants**
- During a shutdown, each poll releases what it can before it revokes more, and it revokes even while the guard has the last batch. Its batch includes the unsent pages that the caller had revoked.
- `:shut_down` follows the guest's other events, and may share a report with its last pages.
- `:guest_shutting_down` comes after `:no_such_guest`, and before any refusal about the page or the device. `regrant` then refuses with `:no_such_page`, `:page_not_revoked` and `:too_late`, in that order.
- A batch counts as sent from the poll that queues its commands, whether or not the guard has fetched them.
- If a `regrant` leaves the driver no work, `is_idle` stays false until the next poll.
