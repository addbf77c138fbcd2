# Reviews

## 2027-01-09, at b669b8e
One bug: safe pages can be held for ever. I saw no page reported too early, lost or reported twice by hardware that behaves as guard.stet says.

The inputs below start with two guests, four devices, 2^17 pages, a ring of 4,096 slots and the default options. Devices 0 and 1 are attached to guest 0, and calls are for guest 0. A "step" lets the hardware settle and then polls, 10us after the last. To "wedge a device on a page" is to have it start a transfer there and then make it `:wedged`.

### Bug: a device holds pages that it had confirmed, if it's blocked before the next poll
**Input.** Grant 1 and 2, have device 0 use 1, and revoke 1. Take 11 steps, the last of which sends the batch. Let the hardware settle, without a poll. The registers of the guard and both devices now show the batch's markers, and `is_reachable(1)` is false. Wedge device 0 on page 2, call `detach(0)`, and take more steps.

**Right answer.** The next step reports [1]. NOTES.md says that a page waits for a blocked device "unless the device had already confirmed its batch", that "only the order of the calls counts, with or without a poll between them", and in rule 10 that a page comes back at the first poll at which nothing holds it.

**What it did.** A million steps (10 s) report only `:stuck(0)`. The backlog stays at 1, and granting page 1 to guest 1 fails with `:page_in_use(1)`. The page comes back only if device 0 recovers. With one more poll just before the `detach`, it's reported at once.
- `shut_down(0)` in place of `detach(0)` does the same.
- It can stop the guest's healthy devices from giving anything back. Grant 0 to 65,536, revoke all but 0, take one step, settle, wedge device 0 on page 0, and detach it. All 65,536 confirmed pages are held, and after 1 s, revoking a newly granted page still fails with `:backlog_full(0)`. With a poll before the `detach`, they all come back.
- The model in tests/holding.tests gives the same answer as the driver here, so it can't catch this.

### For the owner to decide
README.md or NOTES.md names each of these, and I saw each happen.
1. **A regranted page isn't quite like a new grant** (the open question in NOTES.md). Grant 1 and 3, wedge device 0 on 3, and detach it. Revoke 1, regrant it and revoke it again. Page 1 is held until device 0 drains, where the ticket's words would have it come back. Holding it is the safe choice, since the driver can't tell which page the transfer is on.
2. **Regranted pages can stop a shutdown from returning pages that nothing holds.** With `max_backlog` 2, grant 1 and 2, wedge device 0 on 1, detach it, and grant 4 and 5. Revoke and regrant 1 and 2, and shut down. No page comes back in 250ms. Without the regrants, step 2 reports [4, 5]. A shutdown takes the newest pages first so that held ones are the last to take up room, and this defeats that. Should such a page keep its old place?
3. **Two limits that are already decided can expose a guest's memory.** With the registers starting at 0xffff_fffd, one reading of all ones from a wedged device released a page that it could still reach. After a second `Driver()` on the same guard, devices of two guests could both write to one page.

### What else I tried
- README.md's example, from a new project with `stet add`. It prints what README.md says.
- 20,000 random runs of 3,000 calls and faults, judged by the simulator's caches and transfers. They had rings of 2 to 4,096 slots, 1 to 300 pages, registers about to wrap, zero, negative and largest options, and a clock that jumps or goes back. Each run ended idle, with no panic.
- 1,500 such runs without `regrant`, against the driver from before that ticket (54fbaaf). Every report and refusal was the same.
- Times. A revoke and its regrant took 15 to 210 ns, with pages at eight strides and backlogs of up to 65,536. I also revoked 2^22 pages that every device had cached, and released 60,000 held batches at once beside 2,047 stuck devices (0.2 s). Attaching, using and shutting down 65,536 guests took 0.2 s, or 8 s with a ring of 64 slots. Detaching one guest's 65,536 devices took 5 s, which the owner has accepted.

## 2027-01-09, a second review, at c532279
I found no new bug. The code hasn't changed, so the one above is still open. The inputs start as above, and use the same words.

### For the owner to decide
I saw each of these happen. The first needs faulty hardware, and README.md or NOTES.md allows the others.
1. **One wrong reading of the guard's head can expose a guest's memory, and README.md's limits don't say so.** They cover the completion registers, and are said to be what's assumed about the hardware. But the head is believed too, and when the ring is full, any slot's number is believable. Use a ring of 64 slots. Grant the 30 pages 0, 1,000, … 29,000, have device 0 use each, and revoke them. Take 11 steps, poll without settling while `head()` reads 0, and take more steps. The driver writes over commands that the guard hasn't fetched. After `:timed_out(0)` and `:detached(0)` it reports all 30 pages, and device 1 can still write to every one. The simulator panics at such a write, so I used a copy that allows it. Should this be a limit?
2. **One held page can make every later batch wait for `max_delay`.** A batch is full at `batch_size` or `max_backlog` pages, but held pages can leave room for fewer. The caller then gets `:backlog_full` while the driver sends nothing. With `max_backlog` 512, grant 0, wedge device 0 on it, detach it, revoke 0, and step until the batch is confirmed. Then grant and revoke 100,000 other pages, taking a step at each `:backlog_full`. That takes 2,340 steps, or 195,390 if `max_delay` is 10ms. If page 0 isn't revoked, both take 390. With the default options, it starts at 65,025 held pages. This follows the rules for when a batch is sent, but rule 10 says that a held page holds up no other. Should a batch be full whenever the backlog is?
3. **A device that has drained still holds a confirmed batch while the guard has a later one.** Grant 1 and 2, have device 0 use 1, make it silent, revoke 1, and take 20 steps. Stall the guard, revoke 2, take 20 steps, and detach device 0. After one more step it has drained, and `is_reachable(1)` is false. But page 1 is still held 1 s later, and comes back only when the guard runs again. Without the revoke of 2, it comes back at that step. NOTES.md has `:detached` wait for the guard, and README.md says that a stalled guard holds all pages, though rule 1 would let this one go.
4. **A guest's number can keep 2 MB after `:shut_down`.** Grant 65,536 pages, wedge the guest's device and detach it. Revoke the pages one at a time, each in its own batch. Let the device recover, and shut down. After 256 guests had done this in turn, the process had reached 520 MB, against under 14 MB after one. That's bounded, as rule 11 asks, but README.md gives only the 20 bytes for each page.

### What else I tried
- Every sequence of seven actions out of eleven, from four starts, which is 78 million runs. They had two guests, two devices and two pages, and the devices tried every page after each action. No device had the wrong access, no page was reported early, twice or never, each `:shut_down` came at the right poll, and each run ended idle. The search did catch a fault that I planted in a copy of `regrant`.
- A real wraparound, with 4.3 billion batches through one driver and one device. Each page came back at the next poll, and memory stayed under 14 MB.
- A caller in another project with its own provider of `Guard`, using guest and device 65,535, the largest costs for a range and a flush, and the first and last of 2^31 pages. With 2^32 pages, `Driver()` ran out of memory, since that takes 80 GB. `stet prove deps` passes there, without the saved proofs.
- README.md's 20 bytes for each page, which is right at 2^24 and 2^26 pages, and the demo, which works.
- Small batches in a simulator whose caches had held 2^22 pages. They still took a few microseconds each.
