// The test of the slate with its held-back rows.
import ./rules/drawn_copies { DrawnCopies }
import ./rules/trial { Trial }
import ./work

pub type Phase = held | falling | landed

pub var phase = Phase.held

// This restarts the fall if the rows are poured again.
pub var pours = 0

pub live result: Trial? = if @phase == :landed {
  Trial(work.slate, work.dig.held_back)
} else {
  none
}

pub live copies = DrawnCopies(work.sheet.rows, work.setup)

pub fn pour() {
  @phase = :falling
  @pours += 1
}

pub fn finish() { @phase = :landed }

// A test is of one slate, so any change puts the rows back in the sieve.
task take_back {
  restart on work.slate, work.dig

  @phase = :held
}
