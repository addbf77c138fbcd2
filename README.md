# revoke
This package takes memory back from hardware devices, and says when it's safe to reuse. It's for programs such as hypervisors.

A *guest* is something that memory is lent to, such as a virtual machine. It has pages, and devices that read and write them directly. The *guard* is the hardware between those devices and memory, like an IOMMU, and lets a device use only the pages that were granted to its guest. This package is the guard's driver, and comes with a simulated guard to run it on.

To take a page back, it isn't enough to clear its entry in the guard's table, because the guard and each device cache permissions, and transfers may be in progress. So a revoked page goes through these stages, and is in its guest's *backlog* until the last:
1. It's *unsent* while the driver gathers the guest's revoked pages into a *batch*.
2. The driver sends the batch through the guard's ring of commands. Each cache is told to drop the cheapest aligned ranges that cover the pages, or to flush everything.
3. A *marker* follows, for the guard and for each device. That's a numbered command, which the hardware *answers* by showing the number in its register once it has done the commands before it. The answer *confirms* the batch.
4. When they have all confirmed it, a poll reports the pages as reusable.

A device that stops answering is *blocked*, so that it can start no transfer, and so is one that you detach. It's then *leaving*, and the pages that it may have reached are *held* until it has *drained*, which means that its transfers have ended. One that doesn't drain in time is *stuck*. Pages that are granted after it was blocked don't wait for it, so its guest can carry on.

## Using it
In your own project, run `stet add DIR local/revoke`, where DIR is this package's folder. Then save this program as src/main.stet, and run it with `stet run src/main.stet`. It lends a page to a guest and takes it back, and prints `attached(0)` and then `reusable: [7]`.

```stet
import local/revoke { Driver }
import local/revoke/guard { Geometry, Guard }
import local/revoke/simulator { Simulator }

fn main() {
  var unit = Simulator(Geometry { pages: 4096, guests: 1, devices: 1, ring_slots: 64 })
  var driver = with Guard = edit unit { Driver() }
  with Guard = edit unit {
    driver.attach(guest: 0, device: 0)
    driver.grant(guest: 0, page: 7, access: :read_write)
    driver.revoke(guest: 0, page: 7)
  }

  while not driver.is_idle() {
    unit.settle()  // The simulated hardware only works when it's told to.
    report = with Guard = edit unit { driver.poll(Clock.monotonic()) }
    for event in report.events { Console.print("{event}") }
    for batch in report.reusable { Console.print("reusable: {batch.pages}") }
  }
}
```

demo/main.stet goes on to a device that falls silent. Build it with `stet build demo/main.stet -o tmp/demo`, and run `tmp/demo`.

| Call | What it does |
|-|-|
| `Driver(options)` | Takes charge of a guard that's as it was at power-on. |
| `attach(guest, device)` | Flushes the device's cache, and lets it in when it confirms that. |
| `detach(device)` | Blocks the device at once, and lets it drain. What it has already confirmed counts, whether or not a poll saw that. |
| `grant(guest, page, access)` | Lets the guest's devices use a free page. |
| `revoke(guest, page)` | Starts to take a page back. If it fails with `:backlog_full`, poll and try again. |
| `regrant(guest, page)` | Takes back a revoke that no poll has sent yet. |
| `shut_down(guest)` | Blocks the guest's devices at once, and has the polls take back all its pages. |
| `poll(now)` | Does the work, and returns the reusable pages and any events. |
| `backlog(guest)`, `is_idle()` | Say what's still waiting. |
| `owned(guest)` | Says how many pages are granted to the guest or in its backlog. |

No call waits, so call `poll` regularly. To change a page's access, revoke it and grant it again.

The events are `:attached`, `:timed_out`, `:stuck` and `:detached` for a device, `:shut_down` for a guest, and `:guard_stalled`. After `:stuck`, the pages that were granted before the device was blocked, and that it hadn't confirmed, are held until it recovers, and after `:guard_stalled` all pages are. So a loop like the one above needs a way out.

`regrant` gives the guest the page again at once, with the access that it had, and costs no command. The page leaves the backlog, and isn't reported until it's revoked again. The call fails with `:page_not_revoked` if the page isn't in that guest's backlog, and with `:too_late` if its batch has been sent, in which case it's reported as usual. A regrant invalidates nothing, so a stuck device that was blocked after the page's `grant` still holds the page when it's next revoked.

During a shutdown, each poll revokes as many of the guest's pages as its backlog has room for, and they come back in the usual lists. It goes by each page's last `grant`, newest first, and a `regrant` doesn't move a page's place. So the pages that a stuck device will hold go last. Until `:shut_down`, `grant`, `revoke`, `regrant` and `attach` refuse that guest with `:guest_shutting_down`. After it, the guest has no page and no device, and its number is as new. No timeout ends a shutdown, so a stuck device or a stalled guard makes it last.

| Option | Default | Meaning |
|-|-|-|
| `batch_size`, `max_delay` | 512, 100us | A batch is sent when it's full, or has waited this long. Slow hardware gets fewer, larger batches. A shutdown's batch waits for neither. |
| `max_backlog` | 65,536 | The most pages that one guest can have waiting, including those that a stuck device holds. So it's also the most that a poll revokes for one shutdown. |
| `timeout` | 100ms | How long the hardware may go without progress. |
| `costs` | range 16, bystander 1, flush 1024 | The relative costs of a range, of a page that it covers needlessly, and of a total flush. |

A batch is full at `batch_size` pages, or at `max_backlog` less the guest's held pages if that's fewer. A page counts as held once the guard has confirmed its batch and it waits only for devices that are leaving. Other pages that have been sent don't count.

guard.stet defines the hardware, as the port `Guard`. simulator.stet provides it, for your own tests. It can make a device silent, so that it ignores commands, or wedged, so that its transfers don't end either. It can also stall the guard, and start its ring and each register anywhere.

## Limits
- You can't declare a device drained. If it never drains, the pages that it may have reached stay held.
- A page has one owner, so two guests can't share it.
- A number that an outstanding marker carries is believed, even 0 or all ones. If a register resets, or reads as all ones when its device is unplugged, while a marker has that number, pages that the device can still reach are released. Each number comes around once in 2^32 markers. Nor can the driver detect a device that confirms an invalidation and keeps the permission.
- The guard's head is believed, if it's within the slots that the guard has been given. When the ring is full, every slot is. One wrong reading can make the driver overwrite commands that the guard hasn't fetched, and then report pages that a device can still reach. The driver can't tell such a reading from a true one.
- A driver needs a guard that's as it was at power-on, and `Driver()` doesn't check. A second driver would take every page to be free, while the first one's devices could still use them.
- Detaching tens of thousands of one guest's devices takes seconds, since the time grows with the square of their number.

## Speed
test/scale.stet grants and revokes 2^22 pages, with four devices for each guest. The times are for each page, on one machine, and include the simulator's. Revoking includes the polls.

| Pages | Granting | Revoking | Commands for each page, over all five caches |
|-|-:|-:|-:|
| In order | 8 ns | 13 ns | 0.02 |
| In scattered runs of 16 | 23 ns | 37 ns | 0.32 |
| Shuffled | 39 ns | 58 ns | 0.02 |
| Shuffled among 64 guests | 39 ns | 74 ns | 0.13 |
| Granted in order, revoked shuffled | 4 ns | 58 ns | 0.02 |
| Granted shuffled, revoked in order | 37 ns | 16 ns | 0.02 |

The first row's grants also pay for the first use of the process's memory.

A poll looks only at the guests that have work, and at each of their devices. A page that a stuck device holds is set aside once, by the first poll at which nothing else holds it. Such pages are kept in queues, whose number is bounded by the guest's devices, and only a poll at which a device drains looks at the front of each.

test/stuck.stet grants and revokes 2^20 pages behind a stuck device, in 18 ns each whether it holds no pages or 60,000.

test/regrant.stet revokes and regrants a page in 30 to 50 ns, or up to 100 ns in a shuffled backlog of 65,536. A guest's unsent pages are only indexed when `regrant` looks for one, so other callers don't pay for that. Each is indexed once, but the first `regrant` after 65,536 unsent revokes takes about 1 ms.

test/shutdown.stet times shutdowns on a host of 2^24 pages.

| Guest | Time |
|-|-|
| 2^22 scattered pages | 1 us for the call, and then 65 polls of about 16 ms, which is 250 ns a page |
| 100 pages | 1.2 us to grant them and shut down, the same as on a host of 4,096 pages |
| 65,536 devices | 3 ms for the call and the first poll, even if half are stuck |

A scattered page costs a cache miss, and one that was granted in order takes about 10 ns. For shorter polls, lower `max_backlog`.

## Memory
The driver keeps 20 bytes for each page of memory, however often pages are granted, revoked and regranted, and about 230 for each guest's number. A running guest costs more, as below. Its lists keep the room that they once needed, so it may cost that long after its backlog has emptied. The last column grows with `max_backlog`.

| For | A running guest can cost | With the default options |
|-|-|-|
| Each page in its backlog | About 100 bytes, if each is sent in a batch of its own | 6.5 MB |
| Each unsent page, once `regrant` has looked for one | About 30 bytes | 2 MB |
| Each device | About 230 bytes, 16 for each batch that it hasn't confirmed, and 16 for each page that it has held | About 1 MB for a stuck one |
| Each batch that a device hasn't confirmed | 4 bytes for each page that was regranted before it was sent | Up to 256 KB for each such batch |

The last row's cost grows with the number of unconfirmed batches, which only `max_backlog` limits, and it lasts until their devices answer or are blocked. With `batch_size` 1, a silent device and a long `timeout`, 1,024 batches of one page each took 264 MB, so a full backlog of them could take gigabytes.

All of a guest's memory is freed at `:shut_down`, after which the number takes no more than one that was never used. The guests share one queue of the commands that wait for the ring, which takes 8 bytes a command, and stays at the largest size that it has needed.

## What's proved
The proofs are about the commands that the driver sends and the answers that it reads. They hold for any calls, at any times, and whatever the hardware answers. They say that nothing is released too early, and not that anything is released in time. src/history.stet and src/proofs/revoke.stet define their terms, and `stet prove` checks them.

**When a page is reusable**
- `poll` reports a page only if the guard was sent a command to drop it after its entry was cleared, and has answered a later marker.
- Each of the guest's devices was also sent such a command, after the guard's, and has answered a later marker. A device is excused only if:
  - the guard has said that it's blocked and drained, or
  - it was attached after the guard's command was queued, or
  - it was blocked before the page's last `grant`, and has stayed blocked. A `regrant` doesn't count as a `grant` here.
- A device is let in only for its own guest, and only after it has confirmed a total flush that was sent when it was attached. `detach` blocks it at once, and it's never let in while it's draining.
- A timeout never counts as success. Only the guard's or the device's own register answers its markers, and a device stays with its guest until the guard says that it has drained.

**Commands and markers**
- The ranges that are chosen for a batch cover all its pages, and there are no more ranges than pages. The step that queues them for a cache leaves none out.
- Commands go into the ring in the order that they were queued, each once, and never into a slot that the guard's head has yet to pass, if its readings are true. Each decodes to what was encoded.
- The guard's markers, and each device's, are numbered in one run from its register's first value, however often a device is detached and attached.
- If a register shows the last marker that was really completed, each reading of it confirms just the markers up to that one, even across a wraparound. An old number confirms nothing, as long as it's from the last 2^32 markers. It's only tested that a poll reads the registers, and that a device's is read just before it's blocked and not while it's draining.

**Pages**
- `grant` accepts only a free page, and its entry has just the guest and the access that were asked for. Revoking clears the entry.
- A revoked page stays in its guest's backlog until `regrant` takes it out, or one poll reports it, once and for that guest. Only that report frees it, and the driver isn't idle while it's in the backlog.
- No guest's backlog exceeds `max_backlog`.
- `owned` is the number of pages that are granted to the guest or in its backlog.
- `attach`, `detach`, `grant`, `revoke` and `shut_down` accept every valid call, and one that's refused leaves the driver and the guard as they were.

**Regrants**
- `regrant` accepts a page just when it's on the driver's list of that guest's unsent pages, and the guest isn't shutting down. That the list matches what was really sent is only tested.
- It gives that guest the access of the page's last `grant`, changes no other page's entry, and queues no command.
- The page leaves the backlog, and isn't reported unless you or a shutdown revoke it again. The rules on when a page is reusable then hold as usual.
- A refused `regrant` changes nothing but a private index, which no call shows.

**Shutdowns**
- All of the above holds for the pages that a shutdown revokes. A poll grants nothing, and revokes only the pages of a guest that's shutting down.
- `shut_down` blocks each of the guest's devices that wasn't already leaving, and no other. A second call changes nothing. Until the shutdown ends, `grant`, `revoke`, `regrant` and `attach` refuse that guest, and the driver isn't idle.
- Only a poll ends a shutdown, and it reports `:shut_down` once for each that it ends, and for no other guest. That guest then has no page and no device, and the guard has confirmed that it dropped every page that the guest ever had.
- The step that revokes a shutdown's pages takes them by their last `grant`, newest first, and goes on until the backlog is full or no granted page is left. It never revokes a page that a draining device will hold while it leaves one that the device won't. That each poll takes this step is only tested.

## What's only tested
The rest is tested, and not proved. `stet test` runs revoke.tests, the files in tests/ and each module's own tests. `stet test --scripts` also runs the scripts in test/, which measure time and memory.

**Safety on the hardware**
- The proofs don't show that the commands and answers really put a page out of every cache that can be used and every transfer, since that depends on the hardware behaving as guard.stet says. tests/races.tests checks it against the simulator, with faults, wraparound, and hardware that acts between any two of the driver's accesses.

**Progress**
- A `poll` that did nothing would meet its claims. So the tests check that every revoked page comes back when the guard runs and blocked devices drain, and that one guest's stuck device doesn't hold up another guest.
- tests/holding.tests compares each poll's lists with a model's, to check that a page comes back at the first poll at which nothing holds it. So a device that's leaving holds up only pages that were granted before it was blocked. What it confirmed before then counts, with or without a poll in between, and no later answer does.
- tests/races.tests and tests/holding.tests shut guests down at random, and compare each poll with a model. They check that a shutdown ends at the first poll after which the guest has nothing, that its batch waits only for the guard, and that the next guest with its number can use none of its pages.

**Batches and regrants**
- tests/holding.tests compares each poll's commands with a model. It checks that a batch is sent as soon as it's full and the guard has confirmed the last, and that a smaller one waits for `max_delay`.
- tests/pace.tests checks how long each page waits, to show that small batches don't pile up in front of a slow guard or device.
- src/planning.tests checks that a batch's commands are the cheapest by the caller's costs, against a search of all aligned ranges.
- tests/holding.tests reads the ring to check that a page is too late for `regrant` just when its batch's commands have been sent. Other tests check that a regranted page adds nothing to a later batch, how a regrant affects the wait for `max_delay`, and that the driver is idle by the next poll.
- revoke.tests checks that the queued commands are bounded while the guard is stalled.
- Tests of single cases check when batches and timeouts are due, the other events, which refusal a call gets, and the order of the events and the reported pages.

**Time and memory**
- test/shutdown.stet checks that a shutdown's time depends only on the guest's present pages and devices, and is spread evenly over its polls.
- test/stuck.stet checks that polls get no slower as held pages pile up, and test/regrant.stet checks that a regrant's average time doesn't depend on the backlog.
- Two scripts check that a guest's number keeps no memory after `:shut_down`. test/memory_after_stuck_guests.stet looks for a large amount after guests with full backlogs, and test/memory_after_random_guests.stet looks for even a few bytes after many small, varied guests.
- What a running guest costs was only measured by hand, and so was the driver's memory behind a stuck device and over many regrants.

Indexes and counts are checked at run time, and the proofs say nothing of a call that panics. The limits above say what's assumed about the hardware.
