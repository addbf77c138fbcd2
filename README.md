# revoke
A driver for a simulated memory guard, which takes pages back from a guest's devices and says when they are safe to reuse.

Clearing a page's entry isn't enough, because the guard and each device cache permissions, and transfers may be in progress. So the driver batches revoked pages, sends each cache the cheapest aligned ranges or a total flush, and waits for completion markers. A device that stops answering is blocked, and the pages that it may have reached wait until it has drained. Pages that are granted after it was blocked don't wait for it, so its guest can carry on.

## Using it
Add the package with `stet add DIR local/revoke`. This program prints `attached(0)` and then `reusable: [7]`:

```stet
import local/revoke { Driver }
import local/revoke/guard { Geometry, Guard }
import local/revoke/simulator { Simulator }

fn main() {
  var unit = Simulator(Geometry { pages: 4096, guests: 1, devices: 1, ring_slots: 64 })
  var driver = with Guard = edit unit { Driver() }
  with Guard = edit unit {
    driver.attach(guest: 0, device: 0)
    driver.grant(guest: 0, page: 7, access: :read_write)
    driver.revoke(guest: 0, page: 7)
  }

  while not driver.is_idle() {
    unit.settle()  // The simulated hardware only works when it's told to.
    report = with Guard = edit unit { driver.poll(Clock.monotonic()) }
    for event in report.events { Console.print("{event}") }
    for batch in report.reusable { Console.print("reusable: {batch.pages}") }
  }
}
```

demo/main.stet goes on to a device that falls silent. Build it with `stet build demo/main.stet -o tmp/demo`, and run `tmp/demo`.

| Call | What it does |
|-|-|
| `Driver(options)` | Takes charge of a guard that's as it was at power-on. |
| `attach(guest, device)` | Flushes the device's cache, and lets it in when it confirms that. |
| `detach(device)` | Blocks the device at once, and lets it drain. |
| `grant(guest, page, access)` | Lets the guest's devices use a free page. |
| `revoke(guest, page)` | Starts to take a page back. If it fails with `:backlog_full`, poll and try again. |
| `poll(now)` | Does the work, and returns the reusable pages and any events. |
| `backlog(guest)`, `is_idle()` | Say what's still waiting. |

No call waits. The events are `:attached`, `:timed_out`, `:stuck` and `:detached` for a device, and `:guard_stalled`. After `:stuck`, the pages that were granted before the device was blocked are held until it recovers, and after `:guard_stalled` all pages are. So a loop like the one above needs a way out.

| Option | Default | Meaning |
|-|-|-|
| `batch_size`, `max_delay` | 512, 100us | A batch is sent when it has this many pages, or has waited this long. Slow hardware gets fewer, larger batches. |
| `max_backlog` | 65,536 | The most pages that one guest can have waiting, including those that a stuck device holds. |
| `timeout` | 100ms | How long the hardware may go without progress. |
| `costs` | range 16, bystander 1, flush 1024 | The relative costs of a range, of a page that it covers needlessly, and of a total flush. |

guard.stet defines the hardware, as the port `Guard`. simulator.stet provides it, for your own tests. It can silence or wedge a device, stall the guard, and start its ring and each register anywhere.

## Limits
- You can't declare a device drained. If it never drains, the pages that it may have reached stay held.
- A page has one owner, so two guests can't share it.
- A number that an outstanding marker carries is believed, even 0 or all ones. If a register resets, or reads as all ones when its device is unplugged, while a marker has that number, pages that the device can still reach are released. Each number comes around once in 2^32 markers. Nor can the driver detect a device that confirms an invalidation and keeps the permission.
- A driver needs a guard that's as it was at power-on, and `Driver()` doesn't check. A second driver would take every page to be free, while the first one's devices could still use them.
- Detaching tens of thousands of one guest's devices takes seconds, since the time grows with the square of their number.

## Speed
test/scale.stet revokes 2^22 pages, with four devices for each guest. The times are from one machine, and include the simulator's.

| Pages | Time for each page | Commands for each page, over all five caches |
|-|-:|-:|
| In order | 11 ns | 0.02 |
| In scattered runs of 16 | 23 ns | 0.32 |
| Shuffled | 33 ns | 0.02 |
| Shuffled among 64 guests | 39 ns | 0.13 |

The driver keeps 12 bytes for each page of memory. A poll looks only at the guests that have work, and at each of their devices. A page that a stuck device holds is set aside once, by the first poll at which nothing else holds it. Such pages are kept in queues, whose number is bounded by the guest's devices, and only a poll at which a device drains looks at the front of each.

test/stuck.stet grants and revokes 2^20 pages behind a stuck device, in 13 ns each whether it holds no pages or 60,000.

## What's proved
The proofs are about the commands that the driver sends and the answers that it reads. They hold for any calls, at any times, and whatever the hardware answers. src/history.stet defines their terms.

**When a page is reusable**
- `poll` reports a page only if the guard was sent a command to drop it after its entry was cleared, and has answered a later marker.
- Each of the guest's devices was also sent such a command, after the guard's, and has answered a later marker. The three exceptions are a device that the guard has said is blocked and drained, one that was attached after the guard's command was queued, and one that was blocked before the page was granted and has stayed blocked.
- A device is let in only for its own guest, and only after it has confirmed a total flush that was sent when it was attached. `detach` blocks it at once, and it's never let in while it's draining.
- A timeout never counts as success. Only a unit's own register answers its markers, and a guest stops waiting for a device only when the guard says that it has drained, except for pages that were granted after it was blocked.

**Commands and markers**
- A plan's ranges cover every page of its batch, and there are no more ranges than pages. Queuing a plan for a cache queues all of it.
- Commands go into the ring in the order that they were queued, each once, and never into a slot that the guard's head has yet to pass. Each decodes to what was encoded.
- Each unit's markers are numbered in one run from its register's first value, however often a device is detached and attached.
- If a register is truthful, the count of completed markers never gets ahead of the hardware's, and follows it across a wraparound. An old number confirms nothing, as long as it's from the last 2^32 markers.

**Pages**
- Only a free page can be granted, and its entry has just the guest and the access that were asked for. Revoking clears the entry.
- A revoked page stays in its guest's backlog until one poll reports it, once and for that guest. Only that frees it, and the driver isn't idle before then.
- No guest's backlog exceeds `max_backlog`.
- `attach`, `detach`, `grant` and `revoke` accept every valid call, and one that's refused leaves the driver and the guard as they were.

## What's only tested
- That those commands and answers really put a page out of every cache that can be used and every transfer. That depends on the hardware behaving as guard.stet says. tests/races.tests checks it against the simulator, with faults, wraparound, and hardware that acts between any two of the driver's accesses.
- That anything happens at all: a `poll` that did nothing would meet its claims. The tests check that every revoked page comes back when the guard runs and blocked devices drain, and that one guest's stuck device doesn't hold up another guest.
- That a page comes back at the first poll at which nothing holds it, so that a device that's leaving holds up only pages that were granted before it was blocked. tests/holding.tests compares each poll's lists with a model's.
- That polls get no slower as held pages pile up, which test/stuck.stet times. The driver's memory behind a stuck device was only measured by hand.
- That the plan is the cheapest by the caller's costs, compared with a search of all aligned ranges.
- That the queued commands are bounded while the guard is stalled.
- That small batches don't pile up in front of a slow guard or device. tests/pace.tests checks how long each page waits.
- When batches and timeouts are due, the events, and the order of the reported pages.

Indexes and counts are checked at run time, and the proofs say nothing of a call that panics. The limits above say what's assumed about the hardware.
