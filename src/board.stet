// Decoupled look-back (Merrill and Garland, 2016), on a board that all the workers share.
//
// A worker claims the next block, and publishes its summary as soon as it has one. It then walks
// back, joining the summaries of earlier blocks until it meets a settled one, and settles its own.
// So it waits for those blocks to be scanned, but never for their own look-backs.
//
// Blocks are claimed in order and a worker only waits for earlier ones, so the earliest unwritten
// block can always go on.
import tasks
import ./stopping { Stopped }
import ./tally { Minimum, Summary, Tally }
import ./tape { Blocks, silence_has_summary, summaries_join }

// A settled block has the tally from the start of the recording to its own end.
type Status = summarized(Summary) | settled(Tally)
data Slot { block: Size, status: Status? = none, is_written: Bool = false }
type Claim = block(Size) | all_claimed

// The slots are a ring, so the board's size doesn't depend on the recording's.
//
// A block is claimed only once the one `window` before it is written, and so settled. No look-back
// passes that one. Up to `window` blocks are in hand at once, so twice that many slots are enough.
//
// A change wakes only the workers that it concerns. If it woke them all, then with many threads
// they'd spend most of their time fighting for the board's lock.
pub port type Ring {
  blocks: Size,
  window: Size,
  slots: List<Slot?>,
  claimed: Size = 0,
  written: Size = 0,              // Every block before this one has been written.
  advanced: tasks.Notify,         // Woken when `written` rises.
  freed: tasks.Notify,            // Woken each time that it passes another quarter of a window.
  published: List<tasks.Notify>,  // Each is woken when its slot gets a status.
} where window >= 1, slots.size == 2 * window, published.size == slots.size
  claim @written <= @claimed <= min(@blocks, @written + @window)
  // Each block that's in hand has its slot, and so do the `window` blocks before them.
  claim every block in max(@claimed - 2 * @window, 0)..@claimed {
    slot_in(@slots, block) is not none
  }
  // The count of written blocks doesn't lag, which would leave a worker waiting for good.
  claim @written == @claimed or not is_marked(@slots, @written)

pub locked port Board = Ring

pub fn Ring.new(blocks: Size, window: Size) -> Ring {
  Ring {
    blocks,
    window,
    slots: List.filled(2 * window, none),
    advanced: tasks.Notify.new(),
    freed: tasks.Notify.new(),
    published: List.filled_by(2 * window, _ => tasks.Notify.new()),
  }
}

// Returns the next block to work on, or none if they've all been claimed.
pub fn claim_block() -> Size? {
  match wait_for(Board.room_notifier(), () => Board.try_claim()) {
    :block(block) => block
    :all_claimed => none
  }
}

// Settles a claimed block, and returns the tally of all the blocks before it.
pub fn look_back(block: Size, summary: Summary, minimum: Minimum) -> Tally {
  // If all that it's told of a tape is true, then so are its answer and all that it publishes.
  claim every blocks: Blocks {
    if succeeds and was_told_truth(blocks, block, summary, minimum) {
      result == blocks.tally_before(block)
    }
  }

  claim before Board.publish(published, status) {
    published == block and every blocks: Blocks {
      if was_told_truth(blocks, block, summary, minimum) { status.is_true_of(blocks, block) }
    }
  }

  // Later blocks never wait for this one's look-back, and find it settled once that's done.
  claim before wait_for_status(_) { Board.publish called }
  claim if succeeds {
    last Board.publish(_, status) returned _ and status is :settled(_)
  }

  Board.publish(block, :summarized(summary))
  var settled = Tally {}, between = Summary {}
  prove every blocks: Blocks { blocks.have_summary(block, block, between) } by {
    silence_has_summary(blocks.tape, blocks.start(block), 0)
  }

  for earlier in reverse 0..block {
    invariant every blocks: Blocks {
      if was_told_truth(blocks, block, summary, minimum) {
        blocks.have_summary(earlier, block, between)
      }
    }

    match wait_for_status(earlier) {
      :summarized(stretch) => {
        prove every blocks: Blocks {
          if was_told_truth(blocks, block, summary, minimum) {
            blocks.have_summary(earlier, block, stretch.join(between, minimum))
          }
        } by {
          summaries_join(blocks.tape, blocks.start(earlier), stretch, between)
        }

        between = stretch.join(between, minimum)
      }
      :settled(found) => {
        settled = found
        break
      }
    }
  }

  before = settled.after(between, minimum)
  Board.publish(block, :settled(before.after(summary, minimum)))
  before
}

fn wait_for_status(block: Size) -> Status {
  claim before Board.status(asked) { asked == block }

  wait_for(Board.status_notifier(block), () => Board.status(block))
}

spec fn Status.is_true_of(self, blocks: Blocks, block: Int) -> Bool {
  match self {
    :summarized(summary) => blocks.have_summary(block, block + 1, summary)
    :settled(tally) => tally == blocks.tally_before(block + 1)
  }
}

spec fn was_told_truth(blocks: Blocks, block: Int, summary: Summary, minimum: Int) -> Bool {
  blocks.tape.minimum == minimum
    and blocks.have_summary(block, block + 1, summary)
    and every wait_for_status(earlier) returned status { status.is_true_of(blocks, earlier) }
}

// Waits until every block before this one has been written.
pub fn wait_for_writes_before(block: Size) {
  claim if succeeds {
    any Board.written_count() returned count { count >= block }
  }

  if not Board.write_notifier().wait_until(forever, () => Board.written_count() >= block) {
    fail Stopped {}
  }
}

pub fn finish_block(block: Size) { Board.mark_written(block) }

// Returns the tally of the whole recording, once every block has been written.
pub fn final_tally() -> Tally {
  blocks = Board.written_count()
  if blocks == 0 { return Tally {} }
  some(:settled(whole)) = Board.status(blocks - 1) else panic("a written block has settled")
  whole
}

fn wait_for<T: Owned>(notifier: tasks.Notify, poll: nonblocking fn() -> T?) -> T {
  :ok(found) = notifier.wait_for_item(poll) else fail Stopped {}
  found
}

internal fn Ring.write_notifier(self) -> tasks.Notify { @advanced }

internal fn Ring.room_notifier(self) -> tasks.Notify { @freed }

internal fn Ring.status_notifier(self, block: Size) -> tasks.Notify {
  @published[block % @slots.size]
}

internal fn Ring.written_count(self) -> Size { @written }

// Returns none while the window is full.
internal fn Ring.try_claim(edit self) -> Claim? {
  // Each block is given out once, in order, and with nothing published for it.
  claim match result {
    some(:block(block)) => block == old @claimed
      and @claimed == block + 1
      and slot_in(@slots, block) == Slot { block }
    some(:all_claimed) => @claimed == old @claimed and @claimed == @blocks
    none => @claimed == old @claimed and @claimed == @written + @window
  }

  // The slot that it reuses is out of every look-back's reach.
  claim @written == old @written
  claim every block in max(@written - @window, 0)..old @claimed {
    slot_in(@slots, block) == slot_in(old @slots, block)
  }

  block = @claimed
  if block == @blocks { return :all_claimed }
  if block >= @written + @window { return none }
  @slots[block % @slots.size] = Slot { block }
  @claimed += 1
  :block(block)
}

internal fn Ring.status(self, block: Size) -> Status? {
  claim slot_in(@slots, block) is some(slot) and result == slot.status

  @slot(block).status
}

internal fn Ring.publish(edit self, block: Size, status: Status) {
  claim slot_in(old @slots, block) is some(slot)
    and slot_in(@slots, block) == Slot { ..slot, status }
  claim agree_except(@slots, old @slots, block)
  claim @claimed == old @claimed and @written == old @written

  @slot(block).status = status
  @status_notifier(block).wake_all()
}

internal fn Ring.mark_written(edit self, block: Size) {
  claim slot_in(old @slots, block) is some(slot)
    and slot_in(@slots, block) == Slot { ..slot, is_written: true }
  claim agree_except(@slots, old @slots, block)
  claim @claimed == old @claimed and @written >= old @written

  // The count never passes a block that's still being written.
  claim every passed in old @written..@written { is_marked(@slots, passed) }

  @slot(block).is_written = true
  while @written < @claimed and @slot(@written).is_written { @written += 1 }
  if @written <= block { return }
  @advanced.wake_all()

  // All who wait for room wake together, so they're left until there's enough to go around. That
  // time always comes, since they wait only while a whole window of blocks is in hand.
  quarter = @window.ceil_div(4)
  if @written / quarter > block / quarter { @freed.wake_all() }
}

fn Ring.slot(self, block: Size) -> edit Slot {
  if edit @slots[block % @slots.size] is some(slot) and slot.block == block { return slot }
  panic("a block's slot isn't reused while a worker can reach it")
}

spec fn slot_in(slots: [Slot?], block: Int) -> Slot? {
  if block < 0 or slots.is_empty() { return none }
  if slots[block % slots.size] is some(slot) and slot.block == block { slot } else { none }
}

spec fn is_marked(slots: [Slot?], block: Int) -> Bool {
  slot_in(slots, block) is some(slot) and slot.is_written
}

spec fn agree_except(a: [Slot?], b: [Slot?], block: Int) -> Bool {
  every other: Size { other == block or slot_in(a, other) == slot_in(b, other) }
}
