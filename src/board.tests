import cores

const minimum = 7

// The first silence crosses four blocks and is just long enough to cut. The second is one short.
const summaries: List<Summary> = [
  Summary.sound(2).join(Summary.silence(1), minimum),
  Summary.silence(2),
  Summary.silence(3),
  Summary.silence(1).join(Summary.sound(5), minimum),
  Summary.silence(4),
  Summary.silence(2),
  Summary.sound(3),
]

fn in_order(blocks: Size) -> Tally {
  var so_far = Tally {}
  for summary in summaries[..blocks] { so_far = so_far.after(summary, minimum) }
  so_far
}

test "a look-back passes over blocks that haven't settled" with Board = Ring(7, 7) {
  for block in 0..7 { expect claim_block() == block }
  for block in 0..6 { Board.publish(block, :summarized(summaries[block])) }
  settled = each(0..=6)
  if settled > 0 { Board.publish(settled - 1, :settled(in_order(settled))) }

  expect look_back(6, summaries[6], minimum)
    == Tally { kept: 7, removed: 7, open_silence: 6, takes: 2, last_take_frames: 5 }
  expect Board.status(6) == :settled(in_order(7))
}

test "a slow block stops the claims once the window is full" with Board = Ring(3, 2) {
  expect claim_block() == 0 and claim_block() == 1
  finish_block(1)
  expect Board.try_claim() is none
  finish_block(0)
  expect Board.written_count() == 2
  expect claim_block() == 2 and claim_block() is none
}

test "in any order of workers, each block gets the tally that one thread would" {
  with Board = Ring(summaries.size, each(1, 2, 3)) {
    simulate(only: [], () => cores.each(3, _ => {
      while claim_block() is some(block) {
        expect look_back(block, summaries[block], minimum) == in_order(block)
        finish_block(block)
      }
    }))

    expect Board.written_count() == summaries.size
  }
}

test "workers that are held up by one slow block don't wake each other" with Board = Ring(32, 32) {
  _ = tasks.map_index(32, _ => {
    block = claim_block() else panic("there's a block for each worker")
    _ = tasks.sleep(if block == 0 { 1s } else { 1ms * block })
    _ = look_back(block, Summary.silence(1), minimum)
    finish_block(block)
  })

  // Each finds once that the slow block has no status yet.
  expect Board.status.calls.count(call => call.result is some(none)) == 31
}

type Wait = room | status(Size) | writes
type Change = publish(Size) | finish(Size)

// Counts the times that any waiting worker has looked at the board.
fn looks() -> Int {
  Board.try_claim.calls.size + Board.status.calls.size + Board.written_count.calls.size
}

test "a waiting worker is woken by just the changes that concern it" with Board = Ring(9, 3) {
  for block in 0..3 { expect claim_block() == block }
  (wait, awaited) = each(
    (Wait.room, Change.finish(0)),
    (Wait.writes, Change.finish(0)),
    (Wait.status(0), Change.publish(0)),
    (Wait.status(1), Change.publish(1)),
    (Wait.status(2), Change.publish(2)),
  )
  change = each(Change.publish(each(0..3)), Change.finish(each(0..3)))
  (is_over, _) = tasks.race(
    () => {
      {
        match wait {
          :room => _ = claim_block()
          :status(block) => _ = wait_for_status(block)
          :writes => wait_for_writes_before(1)
        }
      } catch _ {
        return false
      }

      true
    },
    () => {
      _ = tasks.sleep(1s)
      looked = looks()
      match change {
        :publish(block) => Board.publish(block, :summarized(Summary.silence(1)))
        :finish(block) => finish_block(block)
      }

      _ = tasks.sleep(1s)
      expect looks() - looked == Int(change == awaited)
    },
  )

  expect is_over == (change == awaited)
}

test "however many workers wait for room, they look only a few times for each block" {
  (workers, blocks) = (each(1, 2, 7, 32), each(0, 1, 200, 201))
  with Board = Ring(blocks, 4 * workers) {
    // The workers only claim. Blocks are finished one by one, so the window is nearly always full.
    _ = tasks.all(
      () => tasks.map_index(workers, _ => {
        while claim_block() is not none {}
      }),
      () => {
        for block in 0..blocks {
          _ = tasks.sleep(1ms)
          finish_block(block)
        }
      },
    )

    expect Board.try_claim.calls.size <= 2 * (blocks + workers)
  }
}
