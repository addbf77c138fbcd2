# Notes

## Open questions
SPEC.md names no hardware, so guard.stet defines the unit. These readings are ours.
- **Can two guests share a page?** We assume not. The guard checks host page numbers and translates nothing, so a page has one owner, and revoking it leaves no other mapping behind.
- **What if a blocked device never drains?** Its guest's revoked pages are held for as long as that lasts, and the caller is told.
- **Is a device's completion believed?** Yes, if it names a marker that is outstanding. A device that confirms an invalidation and keeps the permission can't be detected.

## Rules that must always hold
1. A page isn't called reusable until the guard has confirmed its invalidation, and each of the guest's devices has confirmed it too, or has been blocked and has drained.
2. The ranges that are invalidated cover every revoked page.
3. Completion numbers are compared correctly when they wrap around. An old number never confirms new work.
4. A timeout never counts as success.
5. Every revoked page comes back exactly once, and can't be granted to anyone until it has.
6. A guest's backlog is bounded, and one guest's silent device doesn't hold up another guest.
7. A batch costs no more than a total flush, and never needs more invalidations for each cache than it has pages.
